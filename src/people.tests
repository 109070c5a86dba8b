// The people whom tests share. Each constant is that person's place in `everyone`.
import ./game { DeviceId }

pub const everyone: List<Text> = [
  "Ann", "Bo", "Cy", "Dee", "Eve", "Flo", "Gus", "Hal", "Ida", "Jo", "Kit", "Lou", "Max", "Ned",
]

pub const ann: DeviceId = 0
pub const bo: DeviceId = 1
pub const cy: DeviceId = 2
pub const dee: DeviceId = 3
pub const eve: DeviceId = 4
pub const flo: DeviceId = 5
pub const gus: DeviceId = 6
pub const hal: DeviceId = 7
