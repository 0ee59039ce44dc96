// A table's search box and page buttons. A short list goes without them, but never while they hide
// any of its rows.
import fields
import extra/data_table

pub view SearchBox<T: fields.Fields + Owned + Copy>(table: data_table.table<T>, label: Str = "") {
  var was_used = false  // so that it doesn't vanish as it's emptied

  if table.records.size > 10 or table.shown_query.is_filtered() or @was_used {
    <data_table.Search table={table} label={label} on.focus={@was_used = true}/>
  }
}

pub view PageButtons<T: fields.Fields + Owned + Copy>(table: data_table.table<T>) {
  if table.records.size > 25 or table.page_count > 1 { <data_table.Footer table={table}/> }
}
