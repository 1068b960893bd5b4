// The arch that was clicked, which stays chosen until it's let go of.
import ./music/echo { Echo }
import ./switches

// An arch can vanish with any key press. It's only chosen while it's shown, and is chosen again if
// it comes back.
var last_chosen: Echo? = none
pub live arch = switches.shown_echoes.first_where(echo => echo == @last_chosen)

pub fn choose(echo: Echo) { @last_chosen = echo }
pub fn clear() { @last_chosen = none }
