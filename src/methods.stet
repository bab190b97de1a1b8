// The three ways to weigh the contacts on a path.
import ./contacts { Contact }
import ./orders { Money }
import ./policy { HalfLife }

pub table Method | title: Str {
  first          | "First contact"
  last           | "Last contact"
  fading         | "Fading weight"
}

// An amount of money for each method.
pub data ByMethod { first: Money = 0, last: Money = 0, fading: Money = 0 }

pub fn ByMethod.under(self, method: Method) -> Money {
  // The claims about money all read it through this, so a slip here would change them too.
  claim result == [@first, @last, @fading][Int(method)]

  match method {
    :first => @first
    :last => @last
    :fading => @fading
  }
}

pub fn ByMethod.plus(self, other: ByMethod) -> ByMethod {
  ByMethod { first: @first + other.first, last: @last + other.last, fading: @fading + other.fading }
}

pub fn ByMethod.minus(self, other: ByMethod) -> ByMethod {
  ByMethod { first: @first - other.first, last: @last - other.last, fading: @fading - other.fading }
}

// Weights are whole numbers, so that money can be split by them exactly. This one keeps all of a
// float's precision.
const full_weight = 1 << 52

// Returns a weight for each contact on a path, which has to be oldest first.
pub fn weigh(path: [Contact], method: Method, half_life: HalfLife) -> List<Int> {
  require not path.is_empty()

  claim result.size == path.size
  claim if method == :first {
    every i in 1..result.size { result[i] == 0 }
  }

  claim if method == :last {
    every i in 0..result.size - 1 { result[i] == 0 }
  }

  newest = path.size - 1
  List.filled_by(path.size, index => match method {
    :first => Int(index == 0)
    :last => Int(index == newest)
    // Age is measured from the newest contact and not from the order. The proportions are the same,
    // and a path that's many half-lives old doesn't fade to nothing.
    :fading => faded_weight(path[newest].at - path[index].at, half_life)
  })
}

fn faded_weight(age: Duration, half_life: HalfLife) -> Int {
  if age == 0s { return full_weight }
  fraction = F64(0.5).pow(F64(age.micros()) / F64(half_life.micros()))
  (fraction * F64(full_weight)).round().to_int(0, full_weight) else panic("a path is oldest first")
}
