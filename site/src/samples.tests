// The derbies that the page tests share. Links are spelled out here, and not made by the code
// that's being tested.

// A derby of six heats on window 42, after one flick and after three.
pub const first_link = "/?window=42&flicks=20000.10000.30"
pub const third_link = "{first_link}-50000.10000.35-30000.15000.25"

// The same flicks in a derby of two heats, which a fourth flick ends.
pub const short_first_link = "/?window=42&heats=2&flicks=20000.10000.30"
pub const short_third_link = "{short_first_link}-50000.10000.35-30000.15000.25"
pub const short_last_link = "{short_third_link}-42000.8000.40"
pub const short_verdict = "Amber wins, 258 to 96"
