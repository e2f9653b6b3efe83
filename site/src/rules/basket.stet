// A basket's code decides all of its loaves and customers, so that friends can share one.
import fnv
import random
import ./grams { apportion }
import ./loaf { Loaf, bake_loaf }
import ./recipes { Bread }

pub const basket_size = 7

const code_letters = ascii_set_where(c => c is 'a'..='z' | '0'..='9' | '-')

pub type BasketCode = Text where 1 <= it.size <= 32 and it.bytes.all(byte => code_letters.has(byte))

// Reads a code as someone might type it, such as "Rye 42".
pub fn read_code(typed: Str) -> BasketCode? {
  BasketCode.of(typed.trim().lower_ascii().replace(" ", "-"))
}

pub table Regular | called: Str {
  ada             | "Ada"
  bruno           | "Bruno"
  cleo            | "Cleo"
  dev             | "Dev"
  edith           | "Edith"
  femi            | "Femi"
  greta           | "Greta"
  hugo            | "Hugo"
}

// The customer wants `parts` out of `of` of the loaf, which comes to `grams`.
pub data Order { customer: Regular, parts: Int, of: Int, grams: Int }

// A loaf, and the orders that it has to fill. They use all of it.
pub type Job { pub readonly loaf: Loaf, pub readonly orders: List<Order> }
  claim @orders.size <= Regular.all.size
  claim @orders.sum(order => order.grams) == @loaf.grams
  claim every order in @orders { 0 <= order.grams <= @loaf.grams }

pub fn Job.wanted(self) -> List<Int> { @orders.map(order => order.grams) }

// The ways that each bread may be shared. They get harder toward the bottom of the basket.
fn ways_to_share(bread: Bread) -> List<List<Int>> {
  match bread {
    :braid => [[1, 1]]
    :club => [[1, 2], [1, 3], [2, 3]]
    :ring => [[1, 2], [1, 1, 1]]
    :crescent => [[1, 1, 1], [1, 1, 2]]
    :wheat_ear => [[1, 1, 1, 1], [1, 2, 3]]
    :pretzel => [[1, 2], [1, 1, 1], [1, 1, 2]]
    :country => [[1, 1, 1, 1, 1]]
  }
}

// There's one loaf of each bread.
pub fn fill_basket(code: BasketCode) -> List<Job> {
  Bread.all.map(bread => job_for(bread, fnv.hash_64(code)))
}

pub fn job_for(bread: Bread, seed: u64) -> Job {
  var rng = random.stream(seed, Int(bread))
  loaf = bake_loaf(bread, edit rng)
  shares = rng.choice(ways_to_share(bread)) else panic("every bread can be shared")
  job_of(loaf, shares, rng.sample(Regular.all, shares.size))
}

pub fn job_of(loaf: Loaf, shares: [Int], customers: [Regular]) -> Job {
  require shares.size <= Regular.all.size
  claim result.wanted().sum() == loaf.grams

  // Each order is less than a gram from the share that the customer asks for.
  claim every order in result.orders {
    (order.grams * order.of - loaf.grams * order.parts).abs() < order.of
  }

  grams = apportion(loaf.grams, shares)
  orders = List.filled_by(shares.size, i => {
    Order { customer: customers[i], parts: shares[i], of: shares.sum(), grams: grams[i] }
  })

  Job { loaf, orders }
}

// The share in words, such as "A third" or "Two fifths".
pub fn Order.share(self) -> Text {
  common = @parts.gcd(@of)
  match (@parts / common, @of / common) {
    (1, 2) => "Half"
    (1, 3) => "A third"
    (2, 3) => "Two thirds"
    (1, 4) => "A quarter"
    (3, 4) => "Three quarters"
    (1, 5) => "A fifth"
    (2, 5) => "Two fifths"
    (3, 5) => "Three fifths"
    (1, 6) => "A sixth"
    (parts, of) => "{parts}/{of}"
  }
}
