// Who may know each of a case's secrets. That's worked out at each read, from rows that are never
// changed or removed, so a name can't go and the order of events makes no difference.
import ./access { Access }
import ./exposure { Trail }
import ./state { State }

// The sorted names for each secret. Anyone but the customer could test guesses with these.
pub fn of_each_secret(state: State, reader: Access) -> List<List<Text>> {
  proved require reader.part is :customer

  trails = trails_in(state, reader.id)
  names = trails.keys().filter(name => name != reader.case.customer.name).sorted()
  exposed = state.threads.exposed_by(reader.id, names.map(name => trails[name]))
  var known_to = List.filled(state.threads.origins(reader.id).size, List<Text>())
  for person, name in names {
    for index in exposed[person].iter() { known_to[index].push(name) }
  }

  known_to
}

// By name. Only the customer writes the first subject, so that's left out.
fn trails_in(state: State, case_id: Str) -> Map<Text, Trail> {
  var trails = Map<Text, Trail>()
  for row in state.renames.all().under(case_id) {
    trails.get_or_insert(row.value().name, Trail {}).wrote.push(:subject(row.key().1))
  }

  for row in state.messages.all().under(case_id) {
    trails.get_or_insert(row.value().author.name, Trail {}).wrote.push(:message(row.key().1))
  }

  for row in state.reveals.all().under(case_id) {
    listed = row.value()
    trails.get_or_insert(listed.by.name, Trail {}).revealed.add(listed.secret - 1)
  }

  for index, origin in state.threads.origins(case_id) {
    trails.get_or_insert(origin.added_by, Trail {}).added.add(index)
    for name in state.repeat_markers.get((case_id, index + 1)) else [] {
      trails.get_or_insert(name, Trail {}).marked_again.add(index)
    }
  }

  trails
}
