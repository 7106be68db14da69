// The routes for this year's allowance, and for the projection of later years.
import json { Json }
import time { Date }
import server/http { Request, SignedIn }
import server/verbs { Verbs }
import ./calendar { date_in_tanzania }
import ./current { Current, Reason }
import ./growth { whole_seedlings }
import ./harvest { PlanYears }
import ./ledger { position_of }
import ./sizes { Count, SizeClass, Trees, by_class, no_trees, whole_trees }
import ./state { State, WoodlotKey }

pub fn add_routes(edit router: http.Router<Text>) {
  router.read("GET /woodlots/:id/allowance", show_allowance)
  router.read("GET /woodlots/:id/projection", show_projection)
}

data AllowanceReply {
  survey_id: Text,
  survey_due: Date?,
  year_from: Date,
  next_year_from: Date,
  standing: Trees,
  seedlings: Count,      // Not yet saplings, so they're left out of `standing`.
  sold_standing: Trees,  // Sold and not yet cut, so they're left out of `standing`.
  allowance: Trees,
  poles: Int,
  sawlogs: Int,
  if_cut_alone: Trees,
  shortfall: Reason?,        // Where the reserve is missed even if nothing is cut.
  seedlings_needed: Count?,  // The fewest that would end the shortfall.
}

AllowanceReply is Json { writes_null = true }

fn show_allowance(caller: SignedIn<Text>, request: Request, id: Str) -> AllowanceReply {
  allowance_reply(Current.read(caller, request, id))
}

fn allowance_reply(current: Current) -> AllowanceReply {
  claim current.is_due_on(result.survey_due)
  claim result.allowance == current.outlook.allowance()
  claim result.poles == result.allowance.small_pole + result.allowance.large_pole
  claim result.sawlogs == result.allowance.small_sawlog + result.allowance.large_sawlog
  claim result.if_cut_alone.sapling == 0
  claim every class: SizeClass {
    class is :sapling or current.outlook.is_most_alone(class, result.if_cut_alone.at(class))
  }

  claim current.explains(result.shortfall, no_trees)
  claim current.outlook.is_fewest_needed(result.seedlings_needed, no_trees)

  outlook = current.outlook
  allowance = outlook.allowance()
  AllowanceReply {
    survey_id: current.survey_id,
    survey_due: current.survey_due(),
    year_from: current.year_start(0),
    next_year_from: current.year_start(1),
    standing: whole_trees(outlook.stand),
    seedlings: whole_seedlings(outlook.seedlings),
    sold_standing: current.sold_standing,
    allowance,
    poles: allowance.small_pole + allowance.large_pole,
    sawlogs: allowance.small_sawlog + allowance.large_sawlog,
    if_cut_alone: by_class<Count>(class => if class is :sapling {
      0
    } else {
      outlook.most_alone(class)
    }),
    shortfall: current.reason_against(no_trees),
    seedlings_needed: outlook.seedlings_needed(no_trees),
  }
}

// While the woodlot's rows stay as they are, its survey is too old from the start of `survey_due`,
// and at no time before. If that's null, it never is.
pub proof fn survey_lasts_until_due(
  state: State,
  lot: WoodlotKey,
  current: Current,
  now: Moment,
  later: Moment,
) {
  require position_of(state, lot, now) == some(current.position())
  require now <= later

  claim if allowance_reply(current) returns told {
    position_of(state, lot, later) is some(then)
      and then.is_too_old() == (told.survey_due is some(due) and date_in_tanzania(later) >= due)
  } by {
    ledger.only_growth_follows(state, lot, now, later)
  }
}

data Span is http.Query { years: PlanYears? }

// Each year supposes that nothing more is cut or planted before it, so the allowances don't add up.
data ProjectedYear { year_from: Date, standing: Trees, seedlings: Count, allowance: Trees }
data ProjectionReply is Json { years: List<ProjectedYear> }

fn show_projection(
  caller: SignedIn<Text>,
  request: Request,
  id: Str,
  span: Span,
) -> ProjectionReply {
  current = Current.read(caller, request, id)
  request.compute(() => {
    var outlook = current.outlook, years = List<ProjectedYear>()
    for ahead in 0..=(span.years else current.outlook.reserve.years) {
      years.push(ProjectedYear {
        year_from: current.year_start(ahead),
        standing: whole_trees(outlook.stand),
        seedlings: whole_seedlings(outlook.seedlings),
        allowance: outlook.allowance(),
      })

      outlook = outlook.next_year()
    }

    ProjectionReply { years }
  })
}
