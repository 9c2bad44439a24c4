// The keeper's tools: which is in hand, what a click does with it, and the bar to choose one from.
import icons { Icon }
import ./aiming { Target, Tool }
import ./game
import ./notebook
import ./rules/keeper { Refusal }
import ./sound
import ./wording

pub var in_hand = Tool.pebble

var complaint: Refusal? = none

pub fn pick_up(tool: Tool) {
  if tool == :follow { notebook.turn_to(:prize) }
  @in_hand = tool
  @complaint = none
}

pub fn use_on(target: Target) {
  @complaint = none
  game.act_on(target) catch reason { return complain(reason) }
  match target {
    :penguin(_) => sound.gulp()
    :valve => sound.creak()
    else => sound.clack()
  }
}

pub fn take_back() {
  @complaint = none
  game.take_back() catch reason { return complain(reason) }
  sound.clack()
}

action complain(reason: Refusal) {
  restart if running

  @complaint = reason
  await sleep(4s)
  @complaint = none
}

pub view Toolbelt() {
  <div class="toolbelt">
    <div class="tools" role="group" aria-label="Tools">
      <ToolButton tool={:pebble}>
        <Icon name={icons.stone}/>
        "Pebbles"
        <b id="pebbles">"{game.colony.pebbles.count(:bucket)}"</b>
      </ToolButton>
      <ToolButton tool={:fish}>
        <Icon name={icons.fish_symbol}/>"Fish" <b id="fish">"{game.colony.fish}"</b>
      </ToolButton>
      <ToolButton tool={:follow}><Icon name={icons.sparkles}/>"Follow"</ToolButton>
    </div>
    <TakeBackButton/>
    <ValveControl/>
    <div class="advice" data-longest={Tool.fish.hint}>
      <p id="hint" role="status" class.complaint={@complaint is not none}>
        if @complaint is some(reason) { {wording.refusal(reason)} } else { {@in_hand.hint} }
      </p>
    </div>
  </div>
}

fn is_take_back_refused() -> Bool {
  _ = keeper.pebble_to_take_back(game.colony, game.toss) catch _ { return true }
  false
}

view TakeBackButton() {
  <button
    class="take-back"
    class.refused={is_take_back_refused()}
    data-tip="Take back your last toss"
    data-tip-keys="z"
    on.click={take_back()}
  >
    <Icon name={icons.undo_2}/>"Take back"
  </button>
}

fn is_turn_refused() -> Bool {
  _ = keeper.next_turn(game.colony) catch _ { return true }
  false
}

view ValveControl() {
  <div class="valve" class.refused={is_turn_refused()}>
    <button
      aria-describedby="offer"
      data-tip="Turn the valve"
      data-tip-keys="v"
      on.click={use_on(:valve)}
    >
      <Icon name={icons.ship_wheel}/>"Turn valve"
    </button>
    <p id="offer">{wording.offer(game.colony)}</p>
  </div>
}

view ToolButton(tool: Tool, children: view()) {
  <button
    aria-pressed={tool == @in_hand}
    data-tip={tool.title}
    data-tip-keys="{Int(tool) + 1}"
    on.click={pick_up(tool)}
  >
    children()
  </button>
}
