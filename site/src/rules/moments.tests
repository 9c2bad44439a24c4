// The ticks that tests often start from. They're written out, so that a slip in waves.stet doesn't
// move them too. A second is 60 ticks, and a tick is in the first year unless it says otherwise.

// At tick 0 the page still shows its welcome.
pub const just_begun = 1

pub const second_before_first_crest = 900
pub const first_crest = 960

// The fourth wave has drained, and the fifth crests in sixteen seconds.
pub const awaiting_fifth_wave = 4800
pub const second_before_fifth_crest = 5700
pub const fifth_crest = 5760

pub const second_before_last_crest = 9300
pub const last_crest = 9360
pub const last_second = 9540
pub const year_end = 9599
pub const second_year = 9600

// The sixth year's last wave, which is as high as they come, crests in a second.
pub const awaiting_highest_wave = 57_300
