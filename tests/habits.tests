// Draws how each device sends, for tests of random traffic.
import random
import uplink/wire { Header }

pub const mtu = 200
pub const flows_each = 500

pub type DeviceCount = Size where 2 <= it <= 8

// How a device sends: how often, on how many of its own flows, and from what size up.
pub data Habit { load: F64, flows: Size, least_size: Size }

pub fn draw_habits(edit rng: random.Rng, devices: Size) -> List<Habit> {
  List.filled_by(devices, _ => Habit {
    load: rng.float() * 2.5 / F64(devices),
    flows: [1, 2, 30, flows_each][rng.below(4)],
    least_size: [12, mtu - 1, mtu][rng.below(3)],
  })
}

pub fn Habit.draw_header(self, edit rng: random.Rng, device: Size) -> Header {
  flow = u16(device * flows_each + rng.below(@flows))
  Header { flow, size: rng.between(@least_size, mtu), kind: :droppable_data }
}
