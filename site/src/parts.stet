// Small pieces that several screens draw.
import icons { Icon }
import ../../share/heat { Truck }
import ../../share/rodeo_details { Details }

// Each truck has the same letter and color on every screen.
pub view TruckTag(truck: Truck, details: Details) {
  <span class="truck truck-{truck.name}">
    <b>{truck.name.upper_ascii()}</b>
    " "
    {details.truck_name(truck)}
  </span>
}

pub view Touches(count: Int) {
  <span class="touches" class.clean={count == 0}>
    <Icon name={icons.traffic_cone}/>
    " {count}"
    <span class="sr-only">
      if count == 1 { " touch" } else { " touches" }
    </span>
  </span>
}

pub view WithdrawnTag() { <span class="badge withdrawn">" Withdrawn"</span> }

pub view Champion(name: Str, is_official: Bool) {
  <p class="champion">
    <Icon name={icons.trophy}/>
    <span>
      if is_official { "Champion " } else { "Provisional champion " }
      <strong>{name}</strong>
    </span>
  </p>
}
