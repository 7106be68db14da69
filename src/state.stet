// The stored data, and the rules that it follows. Rows are kept in memory, and each change is
// synced to a log on disk before its response is sent.
import server/private_rows { Private }
import server/saved_state { Tx }
import server/store
import ./estimate { Kind }
import ./growth { PlantingSize, Rate, SaplingsPerHectare }
import ./harvest { Reserve }
import ./ledger
import ./sample { Sample }
import ./sizes { ByClass, Stand, Trees }

// A higher role includes the lower ones. Everyone who signs up is an owner. `admin_role` is the
// first admin's, and `officers.add_admin` gives each later one a higher role.
pub const owner_role = 0
pub const officer_role = 1
pub const admin_role = 2

pub type Name = Text
  where not it.is_blank() and it.size <= 200, "must be 1 to 200 bytes, and not blank"

// The age at which a survey is too old to sell from.
pub type SurveyYears = Int where 1 <= it <= 50

pub data Woodlot { name: Name, reserve: Reserve, max_survey_years: SurveyYears? = none }

pub data Survey {
  officer: Text,
  sample: Frozen<Sample>,  // Shared, since the store copies rows and this may take megabytes.
  stand: Stand,  // What the sample gives, so that each request needn't count the trunks again.
  rates: ByClass<Rate>,
  new_saplings_per_ha: SaplingsPerHectare,
}

pub type Note = Text where it.size <= 500

// What the owner has said about cutting a sale's trees.
pub type Cut = unrecorded | not_yet | at(Moment)
pub Cut is store.Row { unrecorded as "as_dated" }

// A sale or a felling. Its key is dated when the trees were sold, or for a felling, when they came
// down. So only a sale needs a `cut`.
pub data Removal { trees: Trees, is_sale: Bool, note: Note, cut: Cut = :unrecorded }
  where is_sale or cut is :unrecorded

pub fn Removal.kind(self) -> Kind {
  if @is_sale { :sale } else { :felling }
}

// Returns none while the trees are still standing.
pub fn Removal.felled_at(self, dated: Moment) -> Moment? {
  match (@kind(), @cut) {
    (:felling, _) => dated
    (:sale, :not_yet) => none
    (:sale, :at(moment)) => moment

    // It was stored before sales could stand, and counts as cut when it was sold.
    (:sale, :unrecorded) => dated
  }
}

// The later of its two times, if it's a sale that has been cut.
pub fn Removal.last_time(self, dated: Moment) -> Moment { max(dated, @felled_at(dated) else dated) }

pub data Planting { seedlings: PlantingSize, note: Note }

// The owner's id, and the woodlot's.
pub type WoodlotKey = (Text, Text)

// The woodlot's key, when the survey, felling, sale or planting took place, and its id.
pub type RecordKey = (Text, Text, Moment, Text)

pub data WoodlotIndexes { id: store.Index<Text> }

pub WoodlotIndexes is store.Indexes<WoodlotKey, Private<Woodlot>> {
  fn add_keys(edit self, key: WoodlotKey, _woodlot: Private<Woodlot>) { @id.add_unique(key.1) }
}

// The woodlot's key, and the record's `last_time`.
pub data RemovalIndexes { last_time: store.Index<(Text, Text, Moment)> }

pub RemovalIndexes is store.Indexes<RecordKey, Private<Removal>> {
  fn add_keys(edit self, key: RecordKey, stored: Private<Removal>) {
    @last_time.add((key.0, key.1, stored.read_for_index(@last_time).last_time(key.2)))
  }
}

pub type State {
  pub woodlots: store.Table<WoodlotKey, Private<Woodlot>, store.InMemory, WoodlotIndexes> =
    store.Table(),
  pub surveys: store.Table<RecordKey, Private<Survey>> = store.Table(),
  pub removals: store.Table<RecordKey, Private<Removal>, store.InMemory, RemovalIndexes> =
    store.Table(),
  pub plantings: store.Table<RecordKey, Private<Planting>> = store.Table(),
}

pub State is store.Tables { removals as "fellings" }

pub const database = saved_state.Database<State>.new()

// Deletes a removed member's woodlots. The library calls it as that member.
pub fn State.remove_member(edit self, edit tx: Tx, _member_id: Str) {
  // A new table won't compile until it's listed here.
  State { woodlots: _, surveys: _, removals: _, plantings: _ } = self
  _ = @woodlots.remove_range(:under(tx.user_id))
  _ = @surveys.remove_range(:under(tx.user_id))
  _ = @removals.remove_range(:under(tx.user_id))
  _ = @plantings.remove_range(:under(tx.user_id))
}

pub fn State.remove_woodlot(edit self, key: WoodlotKey) {
  State { woodlots: _, surveys: _, removals: _, plantings: _ } = self
  @woodlots.remove(key)
  _ = @surveys.remove_range(:under(key))
  _ = @removals.remove_range(:under(key))
  _ = @plantings.remove_range(:under(key))
}

pub State is saved_state.Stored {
  keeps_members = true

  // This runs after every change. If a rule is broken, nothing is saved.
  fn rules(before: State, after: State, edit tx: Tx) {
    // A new table won't compile until it's listed here.
    State { woodlots, surveys, removals, plantings } = after

    own_woodlots = woodlots.all_changes(before.woodlots, ((owner, _), _, row) => {
      owner == tx.user_id and belongs_to(row, owner)
    })

    kept_own_woodlots = tx.keeps_rule("only its owner changes a woodlot", own_woodlots)
    proved require kept_own_woodlots

    by_officers = surveys.all_changes(before.surveys, ((owner, id, _, _), _, row) => {
      if woodlots.has((owner, id)) {
        tx.role >= officer_role and belongs_to(row, owner)
      } else {
        row is none
      }
    })

    kept_by_officers = tx.keeps_rule("only an officer changes a woodlot's surveys", by_officers)
    proved require kept_by_officers

    own_removals = removals.all_changes(before.removals, ((owner, id, _, _), _, row) => {
      owner == tx.user_id and belongs_to(row, owner) and (row is none or woodlots.has((owner, id)))
    })

    kept_own_removals = tx.keeps_rule("only its owner changes a woodlot's fellings", own_removals)
    proved require kept_own_removals

    own_plantings = plantings.all_changes(before.plantings, ((owner, id, _, _), _, row) => {
      owner == tx.user_id and belongs_to(row, owner) and (row is none or woodlots.has((owner, id)))
    })

    kept_own_plantings =
      tx.keeps_rule("only its owner changes a woodlot's plantings", own_plantings)
    proved require kept_own_plantings

    tx.guard_rule(
      "an owner has at most 100 woodlots",
      woodlots.count_under(tx.user_id) <= 100,
      message: "You have too many woodlots.",
    )

    tx.guard_rule(
      "an owner has at most 1,000 surveys",
      surveys.all_changes(before.surveys, (key, _, _) => surveys.count_under(key.0) <= 1_000),
      message: "This owner has too many surveys.",
    )

    tx.guard_rule(
      "an owner has at most 10,000 fellings",
      removals.count_under(tx.user_id) <= 10_000,
      message: "You have too many fellings. Delete some that were cut before your newest survey.",
    )

    tx.guard_rule(
      "an owner has at most 10,000 plantings",
      plantings.count_under(tx.user_id) <= 10_000,
      message: "You have too many plantings. Delete some that are older than your newest survey.",
    )

    // These never run, and are proved of every route. Only tests skip proofs.
    if not tx.skips_proof {
      proved require ledger.sales_are_sound(before, after, tx.now)
      proved require ledger.surveys_are_scaled(before, after)
    }
  }
}

// The owner in a row decides who may read it, so it has to be the one in the row's key.
fn belongs_to<T>(row: Private<T>?, owner: Str) -> Bool {
  if row is some(saved) { saved.owner == owner } else { true }
}
