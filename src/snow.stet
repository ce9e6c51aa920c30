// What's measured and guessed.
import time { Date }

// Millimetres of water equivalent, held exactly, as whole tenths.
pub type Millimetres = Decimal(1)

// The limit is far above any snowpack.
pub type Depth = Millimetres where 0 <= it <= 99_999.9

pub data Reading { date: Date, depth: Depth }
