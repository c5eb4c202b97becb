// What the mine knows and a laboratory mustn't. The tables are private, and each method that reads
// or edits them takes an Engineer. This file has the tables, and each part has one job.
part mine_book/references, mine_book/sending, mine_book/closing, mine_book/umpiring
part mine_book/rules, proofs/mine_book

import error
import server/http
import server/saved_state { Tx }
import server/store
import ./controls { Assay, Bag, Limits }
import ./findings
import ./grades { Copper, Figures, Name, Reference }
import ./lab_book { LabBook }
import ./mixing { Content }
import ./new_names
import ./paging { Listing, Wanted }
import ./verdict { Reason, Verdict }

// Shows that a request came from one of the mine's own people.
pub check Engineer {}

pub fn engineer(_caller: http.Staff<Text>) -> Engineer { Engineer {} }

// A shipment's secret: what's in each bag, from bag 1 on, and how its controls will be judged.
//
// `umpired` names the samples that are only being read again. In `contents` they're samples like
// any other, so that mixing and judging can't treat them differently.
pub data Plan { contents: List<Content>, limits: Limits, umpired: Set<Text> = Set() }

// One time that a sample went to a laboratory.
pub data Trip { shipment: Int, bag: Bag }

pub type Standing = at_laboratory | repeat_ordered | accepted(Copper)

// Its history is its `trips`, which end once a reading is accepted, and then its `umpirings`. Both
// have the latest last.
pub data Sample { standing: Standing, trips: List<Trip>, umpirings: List<Umpiring> = [] }
  where umpirings.is_empty() or standing is :accepted(_)

pub type SampleStatus = at_laboratory | repeat_ordered | accepted

pub fn Sample.status(self) -> SampleStatus {
  match @standing {
    :at_laboratory => :at_laboratory
    :repeat_ordered => :repeat_ordered
    :accepted(_) => :accepted
  }
}

// A sample is listed under its status, and a disputed one is also listed as that.
pub type SampleList = at_laboratory | repeat_ordered | accepted | disputed

// `umpired_from` finds the samples that have been umpired, by the shipment that they were accepted
// from.
data SampleIndexes { list: store.Index<Text>, umpired_from: store.Index<Int> }

SampleIndexes is store.Indexes<Text, Sample> {
  fn add_keys(edit self, _name: Text, sample: Sample) {
    @list.add(sample.status().name)
    if sample.is_disputed() { @list.add(SampleList.disputed.name) }
    if not sample.umpirings.is_empty() and sample.trips.last() is some(trip) {
      @umpired_from.add(trip.shipment)
    }
  }
}

pub type MineBook {
  references: store.Table<Text, Reference> = store.Table(),

  // The figures that corrections replaced, oldest first, by the reference's name. They aren't in
  // `Reference`, since a plan has a copy of that in each of its reference bags.
  replaced: store.Table<Text, List<Figures>> = store.Table(),

  plans: store.Table<Int, Plan> = store.Table(),        // by shipment
  verdicts: store.Table<Int, Verdict> = store.Table(),  // by shipment
  samples: store.Table<Text, Sample, store.InMemory, SampleIndexes> = store.Table(),
}

pub MineBook is store.Tables

pub fn MineBook.new() -> MineBook { MineBook {} }

pub fn MineBook.plan(self, _by: Engineer, shipment: Int) -> Plan {
  error.found(@plans.get(shipment))
}

pub fn MineBook.sample(self, _by: Engineer, name: Str) -> Sample { error.found(@samples.get(name)) }

pub fn MineBook.list_samples(
  self,
  _by: Engineer,
  list: SampleList,
  wanted: Wanted,
) -> Listing<(Text, Sample)> {
  rows = @samples.all_with_key(it => it.list, list.name)
  paging.listing(rows.page(wanted.from, wanted.limit, (name, sample) => (name, sample)))
}
