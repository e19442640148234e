// What a machine costs. The prices are made up, and a user can replace them.
import ./machine { Machine, Part }

const highest_price = 1_000_000

type Price = Int where 0 <= it <= highest_price

// Each is for one unit of the part's size.
table usual_price(part: Part) -> Price {
  :width          => 40_000
  :reorder_buffer => 600
  :stations       => 2000
  :registers      => 400
  :store_queue    => 1500
  :alus           => 15_000
  :multipliers    => 60_000
  :memory_ports   => 50_000
  :cache_kb       => 10_000
  :miss_slots     => 4000
  :predictor      => 2
  :memory_latency => 0
}

pub type Prices { by_part: [Price; Part.all.size] }
  claim @by_part[Int(Part.memory_latency)] == 0

pub type PriceError = has_no_price(Part) | bad_price(Part)

pub PriceError is Shown {
  fn text(self) -> Text {
    match self {
      :has_no_price(part) => "{part.name} has no price, and --price can't give it one"
      :bad_price(part) => {
        "the --price of {part.name} has to be a whole number from 0 to {highest_price}"
      }
    }
  }
}

// Reads changes to the usual prices, such as "alus=9000". The later of two for one part wins.
pub fn Prices.parse(changes: [Text]) -> Prices {
  var by_part: [Price; Part.all.size] = [0; Part.all.size]
  for part in Part.all { by_part[Int(part)] = usual_price(part) }
  for change in changes {
    (part_name, digits) = change.cut('=')
    part = Part.parse(part_name)
    if part is :memory_latency { fail PriceError.has_no_price(part) }
    number = digits?.to_int() else fail PriceError.bad_price(part)
    by_part[Int(part)] = Price.of(number) else fail PriceError.bad_price(part)
  }

  Prices { by_part }
}

pub fn Prices.of(self, part: Part) -> Int { @by_part[Int(part)] }

pub fn Prices.cost(self, machine: Machine) -> Int {
  Part.all.sum(part => machine.size(part) * @of(part))
}

pub proof fn less_costs_less(prices: Prices, machine: Machine, part: Part, smaller: Machine) {
  require smaller.is_resized(machine, part, smaller.size(part))
  require smaller.size(part) < machine.size(part), prices.of(part) > 0
  claim prices.cost(smaller) < prices.cost(machine)
}
