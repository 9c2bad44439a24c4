// A card for each pair. Its buttons make the same deliveries as the picture, for a keyboard or a
// thumb.
import icons { Icon }
import widgets/floating { Placement }
import widgets/menus
import ./game
import ./rules/cast { Bird, Home }
import ./rules/penguin { full }
import ./rules/prospects { Prospect }
import ./toolbelt
import ./wording

table tone(prospect: Prospect) -> Literal {
  :empty        => "idle"
  :soaked       => "wet"
  :needs(_)     => "low"
  :dry or :safe => "good"
}

pub view PairCard(home: Home) {
  live outlook = game.colony.outlook(home)

  <article id="pair-{home.name}" aria-label={home.title} style.border-left-color={home.color}>
    <header>
      <h2>{home.title}</h2>
      <span class="prospect {tone(prospects.prospect(game.colony, home))}">
        {wording.prospect(game.colony, home)}
      </span>
      <button
        class="toss"
        aria-label="Toss a pebble to the {home.title}"
        on.click={toolbelt.use_on(:nest(home))}
      >
        "+" <Icon name={icons.stone}/>
      </button>
    </header>
    <div class="partners">
      for bird in home.owners() { <Partner bird={bird}/> }
    </div>
    <div class="family">
      <p>
        <span class="young">{wording.young(game.colony, home)}</span> " · "
        <span class="outlook" tabindex="0" data-tip={wording.meaning(@outlook)}>
          {@outlook.title}
        </span>
      </p>
      <Grudges home={home}/>
    </div>
    <div class="warning-room" data-longest={wording.longest_warning}>
      if wording.warning(game.colony, home) is some(warning) {
        <p class="nest-warning"><span><Icon name={icons.triangle_alert}/></span>{warning}</p>
      }
    </div>
  </article>
}

// The names float over the page, since there can be twenty of them. They close as the year ends, so
// that they don't lie over its review.
view Grudges(home: Home) {
  live grudges = home.owners().filter_map(bird => wording.grudges(game.colony, bird))
  live summary = if @grudges.is_empty() { "No grudges" } else { "Grudges" }

  <menus.Popover
    key={game.is_year_over}
    class="plain grudges"
    class.held={not @grudges.is_empty()}
    aria-label="{@summary} at the {home.title}"
    popup_label="Grudges at the {home.title}"
    popup_class="grudge-list"
    placement={Placement { align: :end }}
  >
    view label() { {@summary} }
    for grudge in @grudges { <p class="resentment">{grudge}</p> }
    if @grudges.is_empty() { <p class="resentment">"This pair resents nobody."</p> }
  </menus.Popover>
}

view Partner(bird: Bird) {
  live percent = game.colony.penguin(bird).fullness * 100 / full

  <button
    class="plain partner"
    aria-label="Feed {bird.title}"
    aria-describedby="doing-{bird.name}"
    on.click={toolbelt.use_on(:penguin(bird))}
  >
    <Icon name={icons.fish_symbol}/>
    <b>{bird.title}</b>
    <span id="doing-{bird.name}">{wording.activity(game.colony.penguin(bird).job)}</span>
    <span
      class="belly"
      class.low={game.colony.penguin(bird).is_hungry()}
      style.width="{@percent}%"
    ></span>
  </button>
}
