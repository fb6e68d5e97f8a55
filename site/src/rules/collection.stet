// The packings that someone has kept, beside the ready-made ones.
import unicode
import ./packings { Contents, Kept, Packing }

pub const longest_name = 20
pub const most_kept = 6

// The two that are "taken" have the name of the packing that's in the way.
pub type Refusal = no_name | name_too_long | name_taken(Text) | arrangement_taken(Text) | full

pub type Collection { pub readonly kept: List<Kept> = [] }
  claim @kept.size <= 6
  claim every later in 0..@kept.size {
    every earlier in 0..later { are_distinct(@kept[earlier], @kept[later]) }
  }

spec fn are_distinct(a: Kept, b: Kept) -> Bool {
  unicode.name_key(a.name) != unicode.name_key(b.name)
    and not packings.are_alike(a.contents, b.contents)
}

pub fn Collection.new() -> Collection { Collection {} }

pub fn Collection.all(self) -> List<Packing> {
  packings.ready_made + @kept.map(own => Packing.kept(own))
}

pub fn Collection.keep(edit self, typed_name: Str, contents: Contents) {
  // It's refused for just the reasons that are given.
  spec trimmed = unicode.trim(typed_name)
  spec is_new = every packing in old @all() {
    unicode.name_key(packing.label()) != unicode.name_key(trimmed)
      and not packings.are_alike(packing.contents(), contents)
  }

  claim succeeds
    == (trimmed.size > 0
      and unicode.grapheme_count(trimmed) <= 20
      and is_new
      and old @kept.size < 6)
  claim if fails { identical(self, old self) }
  claim if succeeds { @kept == old @kept + [Kept { name: trimmed, contents }] }

  name = unicode.trim(typed_name)
  if name.is_empty() { fail Refusal.no_name }
  if unicode.grapheme_count(name) > longest_name { fail Refusal.name_too_long }

  (known, key) = (@all(), unicode.name_key(name))
  if known.first_where(packing => unicode.name_key(packing.label()) == key) is some(namesake) {
    fail Refusal.name_taken(namesake.label())
  }

  if packings.recognize(contents, known) is some(twin) {
    fail Refusal.arrangement_taken(twin.label())
  }

  if @kept.size >= most_kept { fail Refusal.full }

  prove every k, own in @kept { known[packings.ready_made.size + k] == :kept(own) }
  prove every own in @kept { are_distinct(own, Kept { name, contents }) }
  @kept.push(Kept { name, contents })
}

pub fn Collection.delete(edit self, unwanted: Kept) {
  claim @kept == (old @kept).filter(own => own != unwanted)

  @kept = @kept.filter(own => own != unwanted)
}
