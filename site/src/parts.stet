// Small pieces that several screens draw.
import ../../share/heat { Truck }
import ../../src/rodeo { Details }

// Each truck has the same letter and color on every screen.
pub view TruckTag(truck: Truck, details: Details) {
  <span class="truck truck-{truck.name}">
    <b>{truck.name.upper_ascii()}</b>
    " "
    {if truck is :a { details.truck_a } else { details.truck_b }}
  </span>
}
