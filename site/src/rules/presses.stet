// Tells a press that orders a sample from one that only repeats an order, which can't be undone.
import ./braid { Setting }

const repeat_ms = 500

// A press of one student's button. A slow hand's double click can take longer than `repeat_ms`, so
// `is_second_click` says whether the browser took this press for the end of one.
pub data Press { setting: Setting, ms: Int, is_second_click: Bool }

// The presses that have ordered a sample from one student.
pub type Presses { accepted: List<Press> }
  claim every later in 0..@accepted.size {
    every earlier in 0..later {
      if @accepted[earlier].setting == @accepted[later].setting {
        @accepted[later].ms - @accepted[earlier].ms > 500
      }
    }
  }

pub fn Presses.new() -> Presses { Presses { accepted: [] } }

// Returns whether this press orders a sample.
pub fn Presses.accept(edit self, press: Press) -> Bool {
  claim result == every order in old @accepted {
    order.setting != press.setting or (press.ms - order.ms > 500 and not press.is_second_click)
  }

  claim @accepted == if result { old @accepted + [press] } else { old @accepted }

  for order in @accepted {
    is_too_soon = press.is_second_click or press.ms - order.ms <= repeat_ms
    if order.setting == press.setting and is_too_soon { return false }
  }

  @accepted.push(press)
  true
}
