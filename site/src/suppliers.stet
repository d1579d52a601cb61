// A station or a drip: anything that gives molecules, and has a dial.
import ./enzymes { Dial }
import ./metabolism { Food, Metabolism }
import ./stations { Station }

pub type Supplier = station(Station) | drip(Food)

pub const all_suppliers =
  Station.all.map(station => Supplier.station(station)) + Food.all.map(food => Supplier.drip(food))

pub fn Supplier.dial(self, life: Metabolism) -> Dial {
  match self {
    :station(station) => life.dial(station)
    :drip(food) => life.drip(food)
  }
}

pub fn Supplier.title(self) -> Text {
  match self {
    :station(station) => "the {station.label}"
    :drip(food) => "the {food.name} drip"
  }
}
