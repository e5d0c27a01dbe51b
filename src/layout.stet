// Shares out the rows of an exercise's screen. All of the code always shows, and so do the whole
// message, two rows of the table and any warning that saving failed.

// The table needs the row that's being typed and the row above that.
const min_table_rows = 2

// These are kept for a message, so that the table stays still. Only one with a sum may need more.
const usual_message_rows = 6

// The table has a blank row above it and another below, if it can spare them and keep this many.
const min_table_rows_between_gaps = 6
const gap_rows = 2

// Each of these takes a row. If they don't all fit, the one that's listed last gives way first.
pub type Label = heading | question | keys

// `table_rows` is the most that the table may take, not counting its heading.
pub data Layout { has_title: Bool, has_gaps: Bool, table_rows: Int, labels: List<Label> }

// Returns the most rows that a message can take without a label giving way.
pub fn room_for_message(rows_below_code: Int) -> Int {
  rows_below_code - min_table_rows - Label.all.size
}

// A long message takes the table's spare rows, then the title's, and then those of the labels.
pub fn Layout.new(rows_below_code: Int, message_rows: Int, has_warning: Bool) -> Layout {
  spare_rows = max(room_for_message(rows_below_code) - max(message_rows, usual_message_rows), 0)
  has_title = spare_rows > 0
  table_and_gaps = min_table_rows + spare_rows - if has_title { 1 } else { 0 }
  has_gaps = table_and_gaps >= min_table_rows_between_gaps + gap_rows
  Layout {
    has_title,
    has_gaps,
    table_rows: if has_gaps { table_and_gaps - gap_rows } else { table_and_gaps },
    labels: labels_in(rows_below_code - min_table_rows - message_rows, has_warning),
  }
}

// A warning goes in place of the keys, and takes its row before any label does.
fn labels_in(rows: Int, has_warning: Bool) -> List<Label> {
  wanted = Label.all.filter(label => label != :keys or not has_warning)
  rows_left = if has_warning { rows - 1 } else { rows }
  wanted.first_items(max(rows_left, 0))
}
