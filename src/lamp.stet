// One lamp.
import ./setting { Setting }

pub type Lamp { setting: Setting = setting.initial }

pub fn Lamp.new() -> Lamp { Lamp {} }

pub fn Lamp.requested(self) -> Setting { @setting }
