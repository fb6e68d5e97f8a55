import ../rules/packings { Packing }
import ./fittings

// The ledger limits the heat through each contact, which would mean little if one were listed
// twice.
test "a cell of food has at most one contact for each of its sides" {
  is_first_held = each(false, true)
  var foods = List<Food>()
  for slot, item in each(packings.ready_made).contents() {
    foods.push(Food {
      slot,
      kind: item.kind,
      space: item.space,
      is_held: is_first_held and slot == 0,
    })
  }

  cells = fittings.cells(0, 21_000)
  contacts = Layout(cells, 0, foods).contacts(false).list()
  expect Set.of(contacts.map(it => (min(it.a, it.b), max(it.a, it.b)))).size == contacts.size
  var counts = List.filled(cells.size, 0)
  for contact in contacts {
    counts[contact.a] += 1
    counts[contact.b] += 1
  }

  for item in foods {
    own = counts[item.first_cell()..item.first_cell() + item.kind.cell_count()]
    expect own.all(count => count == 4 or (item.is_held and 2 <= count < 4))
  }
}
