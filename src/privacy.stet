// Proves that no reply about a season gives away its demand before the record is open. Nothing
// calls this code.
import error
import server/private_rows { read_as }
import ./routes/counters { CounterReply }
import ./routes/records { DiaryReply, RecordReply }
import ./routes/seasons { SeasonReply }
import ./state { State }

// Every reply about a season is one of these, a write's too. Add a case for each new kind.
pub type Question = season | counter | record | diary(player: Text)

type Answer =
  | season(SeasonReply)
  | counter(CounterReply)
  | record(RecordReply)
  | diary(DiaryReply)
  | refused(error.Error)

fn reply_to(state: State, user: Str, id: Str, question: Question) -> Answer {
  match question {
    :season => :season(seasons.season_reply(state, user, id))
    :counter => :counter(counters.counter_reply(state, user, id))
    :record => :record(records.record_reply(state, user, id))
    :diary(player) => :diary(records.diary_reply(state, user, id, player))
  }
}

fn answer(state: State, user: Str, id: Str, question: Question) -> Answer {
  reply_to(state, user, id, question) catch refusal { :refused(refusal) }
}

// Until every truck has come and the record is open, any other customers and diaries would get
// everyone the same answers, the host included.
pub fn demand_changes_no_reply(
  edit state: State,
  other: State,
  user: Str,
  id: Str,
  question: Question,
) -> ProofOnly<Bool> fails nothing {
  claim result

  // This doesn't ask hidden.stet, or a mistake there would change the rule along with the code.
  is_open = state.seasons.get(id) is some(row)
    and row.read(read_as(row.owner)) is some(season)
    and season.is_record_open
    and season.trucks_sent == season.fortnights
  if is_open { return proof_only(true) }

  before = answer(state, user, id, question)
  state.districts = copy other.districts
  state.diaries = copy other.diaries
  after = answer(state, user, id, question)
  proof_only(identical(before, after))
}
