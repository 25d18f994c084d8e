// What's chosen on the toolbar: the tool in hand, and the pace.
import shading { Vec2 }
import ../life/place
import ../rules/flora { Species }
import ./orders

pub type Tool = look | sow(Species) | snow

pub table Pace | label: Str | speed: F64 {
  paused       | "Pause"    | 0.0
  normal       | "Play"     | 1.0
  fast         | "Hurry"    | 5.0
}

pub var tool = Tool.sow(:paintbrush)
pub var pace = Pace.normal

pub fn choose_tool(tool: Tool) { @tool = tool }

pub fn set_pace(pace: Pace) { @pace = pace }

pub fn use_tool(at: Vec2) {
  match @tool {
    :look => {}
    :sow(species) => orders.give(:sow(at, species))
    :snow => orders.give(:put_snow_line(place.row_at(at.y).round().to_int_clamped(-99, 99)))
  }
}
