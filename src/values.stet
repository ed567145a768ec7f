// The values that descriptions are made of. Each is checked once, as it's read. The upper bounds
// are far above any real cluster's, and are only there to keep the arithmetic exact.

pub type Count = Int where 1 <= it <= 1_000_000_000

pub type Hundredths = Decimal(2)
pub type Thousandths = Decimal(3)

pub type Hours = Hundredths where 0.01 <= it <= 1_000_000
pub type Gib = Thousandths where 0.001 <= it <= 1_000_000_000
pub type Minutes = Int where 0 <= it <= 60_000_000
pub type Seconds = Int where 1 <= it <= 3_600_000_000

pub type Scheduler = slurm | pbs

// Names go into file names and scheduler directives, where nothing can be quoted.
pub type Name = Text
  where is_name(it), "must start with a letter or a digit, and hold only those, '.', '_' and '-'"

// One line of a script, which is copied into it as it is.
pub type Line = Text
  where it.bytes.all(byte => byte >= ' ' or byte == '\t'),
    "must be one line, with no control characters"

fn is_name(text: Str) -> Bool {
  first = text.bytes.first() else return false
  (first.is_letter() or first.is_digit())
    and text.bytes.all(byte => byte.is_letter() or byte.is_digit() or byte is '.' | '_' | '-')
}

expect is_name("a") and is_name("7-day_v1.2")
expect not is_name(each("", "-x", ".", "..", "a/b", "a b", "a\nb", "é", "a;b"))

// Schedulers count whole MiB. The ratio 1024 / 1000 is written as 128 / 125, so that the largest
// machine's memory doesn't overflow.
pub fn mib_rounded_down(gib: Thousandths) -> Int { gib.units * 128 / 125 }
pub fn mib_rounded_up(gib: Thousandths) -> Int { (gib.units * 128).ceil_div(125) }

expect mib_rounded_down(0.1) == 102 and mib_rounded_up(0.1) == 103
expect mib_rounded_down(6) == 6144 and mib_rounded_up(6) == 6144
