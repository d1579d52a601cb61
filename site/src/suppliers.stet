// A station or a drip: anything that gives molecules, and has a dial.
import ./metabolism { Food }
import ./stations { Station }

pub type Supplier = station(Station) | drip(Food)

pub fn Supplier.title(self) -> Text {
  match self {
    :station(station) => "the {station.label}"
    :drip(food) => "the {food.name} drip"
  }
}
