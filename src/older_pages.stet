// A page as older versions saved it. This is only kept so that their records open.
import bytes { Bytes }
import time
import ./contents { Readings }
import ./headings { Heading }
import ./pages { EndMark, Ending, Page }

// The fields with defaults were added one at a time. `readings` is empty, or has the usual one
// first.
pub data PageV1 {
  serial: Int,
  heading: Heading,
  text: Text,
  content: Text,
  was_fed: Bool,
  says_end: Bool,
  stops_mid_line: Bool = true,
  readings: List<Text> = [],
  captured_on: time.Date? = none,
  ending: Ending? = none,
}

pub PageV1 is Bytes

pub fn PageV1.upgraded(take self) -> Page {
  ending = @ending else @implied_ending()
  end_mark = @end_mark()
  readings = if @readings is [usual, ..] {
    some(Readings { usual, others: @readings[1..] })
  } else {
    none
  }

  Page {
    serial: @serial,
    captured_on: @captured_on,
    text: @text,
    ending,
    heading: @heading,
    content: @content,
    readings,
    end_mark,
  }
}

fn PageV1.implied_ending(self) -> Ending {
  if not @was_fed {
    return Ending { page_break: :absent, last_line: :unrecorded }
  }

  Ending {
    page_break: :form_feed,
    last_line: if @stops_mid_line { :unfinished } else { :finished },
  }
}

fn PageV1.end_mark(self) -> EndMark {
  if not @says_end { return :absent }
  if @stops_mid_line and not @was_fed { :unfinished } else { :present }
}
