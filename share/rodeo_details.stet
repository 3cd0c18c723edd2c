// What a supervisor fills in to set up a rodeo.
import time
import ./heat { Truck }

// A form shows the message that follows each `where`.
pub type RodeoName = Text
  where not it.is_blank() and it.char_count() <= 80, "Enter a name of up to 80 characters."

pub type TruckName = Text
  where not it.is_blank() and it.char_count() <= 40, "Name the truck, in up to 40 characters."

pub data Details { name: RodeoName, day: time.Date, truck_a: TruckName, truck_b: TruckName }

pub fn Details.truck_name(self, truck: Truck) -> TruckName {
  if truck is :a { @truck_a } else { @truck_b }
}
