// Which dialogs are open.

pub var shows_guide = false
pub var shows_roll = false

pub fn show_guide(is_shown: Bool) { @shows_guide = is_shown }

pub fn show_roll(is_shown: Bool) { @shows_roll = is_shown }
