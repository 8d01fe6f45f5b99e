// The histograms that more than one file of tests gives to the command.
import ../samples

pub const no_valley = "1 900\n2 80\n3 7\n"

// 100 million unique bases, with a fifth of the words differing, at a word depth of 40.
pub fn outbred() -> Text { samples.ideal(20.0, [4e7, 8e7]) }

// 500 million bases, 0.05% of which differ, read at 36x.
pub const inbred: Str = embed "../cases/inbred.histo"

// A plant that's read at 0.5x.
pub const chloroplast: Str = embed "../cases/chloroplast.histo"

// A plant that's read at 60x, and a contaminant at 10x.
pub const contaminated: Str = embed "../cases/contaminated.histo"
