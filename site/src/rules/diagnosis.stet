// What's wrong with a plan, and the ways out. The verdict and "Why not" each show one of these.
import ./advice { advice }
import ./choices { Choices }
import ./offers { offers }
import ./plan { Plan }
import ./search { Objections, conflicts, is_hopeless }
import ./ways_out_specs { includes }

pub data Diagnosis {
  stuck: Plan,
  objections: Objections,
  // If her kit suits no room, there are no offers and there's no advice.
  is_hopeless: Bool,
  offers: List<Plan> = [],
  advice: Plan? = none,
}

// Every way out keeps whatever is in `kept`.
pub fn Diagnosis.of(stuck: Plan, kept: Choices) -> Diagnosis {
  claim never panics
  claim result.stuck == stuck
  claim result.objections == conflicts(stuck.choices, stuck.room, stuck.kit)
  claim result.is_hopeless == is_hopeless(stuck.kit, kept)
  claim if includes(stuck.choices, kept) {
    result.offers == offers(stuck, kept) and result.advice == advice(stuck, kept)
  }

  objections = conflicts(stuck.choices, stuck.room, stuck.kit)
  if is_hopeless(stuck.kit, kept) { return Diagnosis { stuck, objections, is_hopeless: true } }
  Diagnosis {
    stuck,
    objections,
    is_hopeless: false,
    offers: offers(stuck, kept),
    advice: advice(stuck, kept),
  }
}
