// One election, as it's stored.
import error
import json { Json }
import ./constitution { Constitution }
import ./names { Name, reading }

const max_candidates = 100

// Ballots name a candidate by `number`. The region and groups are spelled as in the constitution.
pub data Candidate is Json { number: Int, name: Name, region: Name?, groups: List<Name> }

pub type Stage = draft | open | closed
pub Stage is Json

pub data Election {
  constitution: Constitution,
  candidates: List<Candidate> = [],
  nominations: Int = 0,  // This includes withdrawn ones, so that no number is used twice.
  stage: Stage = :draft,
  lots: List<Int> = [],  // The candidates' numbers in the order that wins ties, once voting opens.
}

pub fn Election.has_distinct_numbers(self) -> Bool {
  claim result == @candidates.all_distinct(candidate => candidate.number)

  every i, candidate in @candidates {
    @candidates[..i].all(other => other.number != candidate.number)
  }
}

pub fn Election.has_one_lot_each(self) -> Bool {
  @lots.size == @candidates.size and @candidates.all(candidate => @lots.has(candidate.number))
}

pub data Nomination is Json { name: Name, region: Name?, groups: List<Name> = [] }

pub fn Election.nominate(edit self, nomination: Nomination) -> Candidate {
  Nomination { name, region, groups } = nomination
  candidate = Candidate { number: @nominations + 1, name, region, groups }
  error.check(
    candidate.fits(@constitution),
    "the region and groups must be ones that the constitution names",
    code: "not_in_constitution",
  )
  error.check(Set.of(groups).size == groups.size, "a group is listed twice", code: "repeated_group")

  key = reading(name)
  error.check(key != "", "the name has nothing to read")
  if @candidates.any(other => reading(other.name) == key) {
    fail error.conflict("another candidate has that name", code: "name_taken")
  }

  if @candidates.size >= max_candidates {
    fail error.conflict("an election has at most {max_candidates} candidates", code: "field_full")
  }

  @nominations += 1
  @candidates.push(candidate)
  candidate
}

pub fn Election.withdraw(edit self, number: Int) {
  _ = @candidates.remove(
    error.found(@candidates.find_where(candidate => candidate.number == number))
  )
}

pub fn Election.amend(edit self, constitution: Constitution) {
  if @candidates.first_where(candidate => not candidate.fits(constitution)) is some(candidate) {
    fail error.conflict(
      "candidate {candidate.number} is in a region or a group that this leaves out",
      code: "still_in_use",
    )
  }

  @constitution = constitution
}

// A misspelled region or group would silently cost a candidate their guaranteed place.
fn Candidate.fits(self, constitution: Constitution) -> Bool {
  (@region is none or constitution.regions.any(region => region.name == @region))
    and @groups.all(name => constitution.groups.any(group => group.name == name))
}
