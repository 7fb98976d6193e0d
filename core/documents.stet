// Holds what's known of a text as a whole, which is read once for all its occurrences.

import ./conventions { Convention, Usage }
import ./layout { Layout }
import ./outline { Syntax }

pub data Document { layout: Layout, convention: Convention, usage: Usage }

pub fn Document.new(text: Str, convention: Convention, syntax: Syntax?) -> Document {
  layout = Layout(text, syntax)
  usage = Usage.of(layout.bare)
  Document { layout, convention, usage }
}
