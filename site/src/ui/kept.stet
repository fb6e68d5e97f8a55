// The packings that this browser keeps, which are the same in all its tabs.
import storage
import ../rules/packings { Contents, Kept }
import ../saving

// The slot holds the text as it is, since it could only take or leave the whole of anything else.
live slot =
  storage.slot<Text>("packings", "", from_text: as_read, to_text: as_written, shows_notice: false)

live loaded = saving.read(@slot.value)

pub live all = @loaded.collection.kept
pub live known = @loaded.collection.all()
pub live left_out = @loaded.left_out
pub live has_failed = @slot.has_failed

fn as_read(text: Str) -> Text? { text }
fn as_written(text: Text) -> Text { text }

pub fn keep(name: Str, contents: Contents) {
  @slot.change(text => saving.change(edit text, (edit it) => it.keep(name, contents)))
}

pub fn delete(own: Kept) {
  @slot.change(text => saving.change(edit text, (edit it) => it.delete(own)))
}

pub fn forget_left_out() {
  @slot.change(text => saving.change(edit text, _ => {}))
}
