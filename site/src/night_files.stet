// Makes one night of the files that were opened together, or says why it can't.
import extra/text_order
import ./nights { Night, Refusal, most_touches }
import ./recording { Recording }
import ./rows { most_rows }
import ./strike_file
import ./words

pub data NamedFile { name: Text, text: Text }

// `file` is none if the fault is in all of them together.
pub data Refused { file: Text?, why: Text }

pub fn read(take files: List<NamedFile>) -> Night {
  // Names that differ only in case still need an order that's the same however they were chosen.
  files.sort_by(file => (text_order.sort_key(file.name), copy file.name))
  var recordings = List<Recording>(), file_of_touch = Map<Text, Text>()
  for file in files {
    touches = strike_file.read(file.name, file.text) catch problem {
      fail Refused { file: file.name, why: problem.message() }
    }

    for touch in touches {
      if file_of_touch.put(touch.name, file.name) is some(other) {
        fail Refused { file: file.name, why: "Its touch “{touch.name}” is in {other} too." }
      }
    }

    recordings.append(touches)
  }

  is_lone = recordings.size == 1
  Night(recordings) catch refusal { fail Refused { file: none, why: explain(refusal, is_lone) } }
}

fn explain(refusal: Refusal, is_lone: Bool) -> Text {
  match refusal {
    :too_many_touches => "A night can have up to {most_touches} touches."
    :too_many_rows =>
      "A night can have up to {most_rows.with_commas()} rows, counting any that are skipped."
    :nothing_to_judge(_, reason) if is_lone => words.reason(reason)
    :nothing_to_judge(name, reason) =>
      "No touch can be judged. The first is “{name}”. {words.reason(reason)}"
  }
}
