// What the server saves, and the rules that every change has to follow.
import calls
import server/members
import server/private_rows { Private }
import server/saved_state
import server/store
import ../share/pool { Spot }
import ../share/readings { Readings }
import ../share/roles { Role }
import ../share/words { Name }
import ./audit
import ./records { Correction, Entry, Event, FinalList, Meet, Note, Result, Swim }

pub type State {
  // By user id. These are shown to others, and email addresses aren't.
  pub names: store.Table<Text, Name> = store.Table(),
  pub meets: store.Table<Int, Meet> = store.Table(),  // numbered from 1
  pub events: store.Table<Int, Event, store.InMemory, EventIndexes> = store.Table(),  // likewise
  pub clubs: store.Table<Text, Name> = store.Table(),  // by the name's `words.key_of`
  pub coaches: store.Table<Text, Text> = store.Table(),  // their club's id, by user id
  pub swims: store.Table<(Int, Spot), Swim> = store.Table(),  // by event and spot
  pub readings: store.Table<(Int, Spot), Readings> = store.Table(),
  pub proposals: store.Table<(Int, Spot), Correction> = store.Table(),  // those still open
  pub results: store.Table<(Int, Spot), Result> = store.Table(),
  pub history: store.Table<(Int, Int), Entry> = store.Table(),  // by event, and numbered from 1
  pub final_lists: store.Table<(Int, Int), FinalList> = store.Table(),  // likewise

  // By event and spot, and numbered from 1. A note's owner is the club that the swimmer had when
  // it was written. Even a count of these is a secret, so other files can only read them by
  // `notes_on`.
  notes: store.Table<(Int, Spot, Int), Private<Note>> = store.Table(),
}

pub State is store.Tables

pub data EventIndexes { meet: store.Index<Int> }

pub EventIndexes is store.Indexes<Int, Event> {
  fn add_keys(edit self, _id: Int, event: Event) { @meet.add(event.meet_id) }
}

// Whether any account but this user's has a name that looks like this one.
pub fn State.is_name_taken(self, name: Str, user_id: Str) -> Bool {
  key = words.key_of(name)
  @names.all().to_list().any(((id, other)) => id != user_id and words.key_of(other) == key)
}

pub fn State.meet(self, id: Int) -> Meet {
  @meets.get(id) else fail calls.not_found("There's no such meet.")
}

pub fn State.has_sample(self) -> Bool { @meets.all().values().any(meet => meet.is_sample) }

pub fn State.events_of(self, meet_id: Int) -> List<Int> {
  @events.all_with_key(it => it.meet, meet_id).keys()
}

pub fn State.event(self, id: Int) -> Event {
  @events.get(id) else fail calls.not_found("There's no such event.")
}

pub fn State.swim(self, event_id: Int, spot: Spot) -> Swim {
  @swims.get((event_id, spot)) else fail calls.not_found("Nobody is in {spot.words()}.")
}

// A club keeps the name that it was first typed with.
pub fn State.add_club(edit self, id: Str, name: Name) {
  if not @clubs.has(id) { @clubs.insert(id, name) }
}

// The number of an event's newest history entry, or 0 if it has none.
pub fn State.latest_entry(self, event_id: Int) -> Int { @history.count_under(event_id) }

// For a number that the register itself has given out.
pub fn State.entry(self, event_id: Int, number: Int) -> Entry {
  @history.get((event_id, number)) else panic("an entry is never removed")
}

// An event's entries whose numbers are above `seen`, oldest first and with their keys.
pub fn State.entries_after(self, event_id: Int, seen: Int) -> List<((Int, Int), Entry)> {
  claim every row in result {
    row.0.0 == event_id and row.0.1 > seen and @history.row((event_id, row.0.1)) == row.1
  }

  claim every number: Int {
    if number > seen and @history.row((event_id, number)) is some(entry) {
      any row in result { row.0.1 == number and row.1 == entry }
    }
  }

  @history.all().under(event_id).after((event_id, seen)).to_list()
}

// A swim's notes, oldest first. They're fetched by number, since a proof can't compare two walks of
// a table. A claim in main.stet says who may call this.
pub fn State.notes_on(self, event_id: Int, spot: Spot) -> List<Private<Note>?> {
  numbers = List.filled_by(@notes.count_under((event_id, spot)), i => i + 1)
  numbers.map(number => @notes.get((event_id, spot, number)))
}

pub fn State.add_note(edit self, event_id: Int, spot: Spot, take note: Private<Note>) {
  @notes.insert((event_id, spot, @notes.count_under((event_id, spot)) + 1), note)
}

pub spec fn State.differs_only_in_notes(self, earlier: State) -> Bool {
  identical(self, State { ..earlier, notes: @notes })
}

pub const database = saved_state.Database<State>.new()

// Users sign in with an email address that they've shown is theirs. Their session is in a cookie.
pub const store_options: saved_state.Options = saved_state.Options {
  members: members.Options {
    token_transport: :cookie,
    names: :confirmed_emails,
    top_role: Role.referee.rank,  // so that a referee who leaves can be removed by another
  },
}

pub State is saved_state.Stored {
  keeps_members = true
  keeps_jobs = true
  staff_role = Role.referee.rank

  // This runs after every change, whichever mutation made it. If a rule is broken, nothing is
  // saved. Those with a `proved require` are proved for every mutation too. state.tests and
  // replay.tests break each one on purpose.
  fn rules(before: State, after: State, edit tx: saved_state.Tx) {
    State {
      names,
      meets,
      events,
      clubs,
      coaches,
      swims,
      readings,
      proposals,
      results,
      history,
      final_lists,
      notes,
    } = after

    is_referee = tx.role >= Role.referee.rank

    only_joins = names.all_changes(before.names, (member_id, old_name, _) => {
      member_id == tx.user_id and old_name is none
    })

    tx.guard_rule("only the referee changes a name, or gives someone one", only_joins or is_referee)

    // A name is all that a reader is shown of who signed.
    names_differ = names.all_changes(before.names, (member_id, _, new_name) => {
      new_name is not some(name) or not after.is_name_taken(name, member_id)
    })

    tx.guard_rule("nobody is given another account's name", names_differ)

    referee_sets_up = meets.all_changes(before.meets, (_, _, _) => is_referee)
      and events.all_changes(before.events, (_, _, _) => is_referee)
      and clubs.all_changes(before.clubs, (_, _, _) => is_referee)
      and coaches.all_changes(before.coaches, (_, _, _) => is_referee)
      and swims.all_changes(before.swims, (_, _, _) => is_referee)
    kept_setup = tx.keeps_rule("only the referee sets up a meet", referee_sets_up)
    proved require kept_setup

    readings_stay = readings.all_changes(before.readings, (_, old_row, new_row) => {
      earlier = old_row else return true
      new_row is some(later) and later.keeps(earlier)
    })

    kept_readings = tx.keeps_rule("a reading is never changed or removed", readings_stay)
    proved require kept_readings

    // The sample is a whole morning's work in one change. It has to pass every rule, but the proofs
    // of those that name this leave it out.
    is_left_out = tx.skips_proof or audit.loads_sample(before, after)

    swims_stay = swims.all_changes(before.swims, (key, old_row, _) => {
      old_row is none
        or not before.readings.has(key)
        or audit.explains_swim(before, after, key.0, key.1)
    })

    tx.guard_rule("a lane that has been entered only changes its swimmer by a ruling", swims_stay)
    proved require swims_stay or is_left_out

    events_stay = events.all_changes(before.events, (id, old_row, _) => {
      old_row is none or before.latest_entry(id) == 0 or audit.explains_event(before, after, id)
    })

    tx.guard_rule("an event that has begun only changes its final's size, by a ruling", events_stay)
    proved require events_stay or is_left_out

    names_show = names.all_new_values(before.names, name => name, name => words.is_visible(name))
      and clubs.all_new_values(before.clubs, name => name, name => words.is_visible(name))
      and swims.all_new_values(before.swims, swim => swim.swimmer, name => words.is_visible(name))
    reasons_show = history.all_changes(before.history, (_, _, entry) => {
      entry?.deed.reason() is not some(reason) or words.is_visible(reason)
    })

    tx.guard_rule("a new name or reason can be seen", names_show and reasons_show)

    is_official = tx.role >= Role.operator.rank
    officials_keep_time = readings.all_changes(before.readings, (_, _, _) => is_official)
      and proposals.all_changes(before.proposals, (_, _, _) => is_official)
      and notes.all_changes(before.notes, (_, _, _) => is_official)
      and history.all_changes(before.history, (_, _, _) => is_official)
    kept_officials = tx.keeps_rule("only officials write in the register", officials_keep_time)
    proved require kept_officials

    history_stays = history.all_old_rows(before.history, _ => false)
    kept_history = tx.keeps_rule("a history entry is never changed or removed", history_stays)
    proved require kept_history

    entries_are_signed = history.all_changes(before.history, (key, _, new_row) => {
      new_row is some(entry) and audit.is_signed(before, after, tx, key.0, entry.signature)
    })

    tx.guard_rule("an entry is signed by whoever makes it", entries_are_signed)
    proved require entries_are_signed or is_left_out

    // It's the entry that signs a reading or a proposal, and that outdates the referee's screen.
    is_entered = readings.all_changes(before.readings, (key, _, _) => {
      audit.explains_readings(before, after, key.0, key.1)
    })

    tx.guard_rule("a new reading has an entry that says the same", is_entered)
    proved require is_entered or is_left_out

    is_proposed = proposals.all_changes(before.proposals, (key, _, _) => {
      audit.explains_proposal(before, after, key.0, key.1)
    })

    tx.guard_rule("a proposal is made by an entry, and closed by a ruling", is_proposed)
    proved require is_proposed or is_left_out

    referee_rules = results.all_changes(before.results, (_, _, _) => is_referee)
    kept_results = tx.keeps_rule("only the referee changes an official result", referee_rules)
    proved require kept_results

    // A rejection changes no result, so the rule above doesn't cover it.
    referee_signs = history.all_changes(before.history, (_, _, entry) => {
      is_referee or entry?.deed is not some(:ruled(_))
    })

    kept_rulings = tx.keeps_rule("only the referee makes a ruling", referee_signs)
    proved require kept_rulings

    is_ruled = results.all_changes(before.results, (key, _, _) => {
      audit.has_new_ruling(before, after, key.0, key.1)
    })

    tx.guard_rule("a result only changes by a ruling in the history", is_ruled)
    proved require is_ruled or is_left_out

    first_time_stays = results.all_changes(before.results, (key, old_row, new_row) => {
      later = new_row else return false
      if old_row?.recorded is some(earlier) { return later.recorded == earlier }
      later.recorded is not some(fixed)
        or (readings.get(key) is some(entered) and fixed.time == entered.time())
    })

    tx.guard_rule("a result keeps the time that its readings gave", first_time_stays)
    proved require first_time_stays or is_left_out

    lists_stay = final_lists.all_changes(before.final_lists, (_, old_row, new_row) => {
      earlier = old_row else return true
      new_row is some(later) and later.keeps(earlier)
    })

    kept_lists = tx.keeps_rule("a final's start list never changes, or comes back", lists_stay)
    proved require kept_lists

    lists_are_ruled = final_lists.all_changes(before.final_lists, (key, _, _) => {
      audit.explains_final_list(before, after, key.0, key.1)
    })

    tx.guard_rule("a final's start list is issued and superseded by a ruling", lists_are_ruled)
    proved require lists_are_ruled or is_left_out

    // These two look at all of an event's new entries at once, so they only run for the newest.
    is_accurate = history.all_changes(before.history, (key, _, _) => {
      audit.is_in_sequence(before, after, key.0, key.1)
        and (key.1 < after.latest_entry(key.0) or audit.explains_rows(before, after, key.0))
    })

    tx.guard_rule("an entry does just what it says", is_accurate)

    is_explained = history.all_changes(before.history, (key, _, _) => {
      key.1 < after.latest_entry(key.0) or audit.explains_standings(before, after, key.0)
    })

    tx.guard_rule("the history records every move in the standings", is_explained)

    is_informed =
      history.all_changes(before.history, (key, _, _) => audit.is_informed(after, key.0, key.1))
    tx.guard_rule("no ruling is made from an outdated screen", is_informed)
    proved require is_informed or is_left_out

    // Until a lane has been entered, it could go to another club's swimmer.
    notes_are_filed = notes.all_changes(before.notes, (key, old_note, new_note) => {
      lane = (key.0, key.1)
      old_note is none and readings.has(lane) and new_note?.owner == swims.get(lane)?.club_id
    })

    tx.guard_rule("a note is for the swimmer's own club, and stays as written", notes_are_filed)
    proved require notes_are_filed or is_left_out

    notes_are_signed = notes.all_changes(before.notes, (key, _, new_row) => {
      stored = new_row else return false
      stored.read(private_rows.read_as(stored.owner)) is some(note)
        and audit.is_signed(before, after, tx, key.0, note.signature)
    })

    tx.guard_rule("a note is signed by whoever writes it", notes_are_signed)
    proved require notes_are_signed or is_left_out
  }
}
