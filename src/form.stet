// What the manager types to describe a choice.
import unicode
import ./prompt { Prompt }
import ./timing { Row }
import ./tree { Calls }

pub type Purpose = new_submenu | revise_submenu | revise_reason

pub data Form {
  purpose: Purpose,
  name: Text = "",
  words: Text = "",
  seconds: Text = "",
  calls: Text = "",
  // Why the form was last refused.
  problem: Text = "",
}

pub data BadField { message: Text }

pub fn Form.revising(row: Row) -> Form {
  Form {
    purpose: if row.is_reason { :revise_reason } else { :revise_submenu },
    name: row.name,
    words: row.prompt.words,
    seconds: prompt.seconds(row.prompt.length).replace(",", ""),
    calls: "{row.calls}",
  }
}

fn Form.read_name(self) -> Text {
  name = prompt.tidied(@name)
  if name.is_empty() { fail BadField { message: "a submenu needs a name" } }
  name
}

// A later file of reasons finds a submenu by its name, so that has to be new.
pub fn Form.read_new_name(self, rows: [Row]) -> Text {
  name = @read_name()
  key = unicode.name_key(name)
  if rows.first_where(row => not row.is_reason and unicode.name_key(row.name) == key)
      is some(other) {
    fail BadField { message: "there's already a submenu called {other.name}" }
  }

  name
}

pub fn Form.read_prompt(self) -> Prompt {
  words = prompt.tidied(@words)
  Prompt {
    words: if words.is_empty() { prompt.default_words(@read_name()) } else { words },
    length: prompt.parse_length(@seconds) else fail BadField { message: prompt.length_rule },
  }
}

pub fn Form.read_calls(self) -> Calls {
  tree.parse_calls(@calls) else fail BadField { message: tree.calls_rule }
}
