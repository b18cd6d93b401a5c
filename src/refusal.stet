// All that a request for a date can be told. Whether it's refused has to depend on other
// distributors' visits, so a refusal holds no values, and always has the same words.
import error

pub type Refusal =
  | unknown_village
  | too_late
  | outside_tour
  | no_market
  | date_taken
  | too_soon
  | unreachable
  | begun
  | needed_today

pub fn Refusal.error(self) -> error.Error {
  match self {
    :unknown_village => error.not_found("that isn't a known village")
    :too_late => error.conflict("a visit has to be after today", code: "too_late")
    :outside_tour => error.conflict("the van isn't on tour on that date", code: "outside_tour")
    :no_market =>
      error.conflict("that village has no market or fair on that date", code: "no_market")
    :date_taken => error.conflict("a firm visit or a rest has that date", code: "date_taken")
    :too_soon => error.conflict(
      "two of that village's shows would be within its waiting period",
      code: "too_soon",
    )
    :unreachable => error.conflict(
      "the van can't get there on that date and keep its other firm visits and its rests",
      code: "unreachable",
    )
    :begun => error.conflict("the van has already set out for that visit", code: "begun")
    :needed_today => error.conflict(
      "today's stop would be out of reach, so wait a day or report a washout",
      code: "needed_today",
    )
  }
}

pub spec fn is_fixed(failure: error.Error) -> Bool {
  any kind: Refusal { identical(failure, kind.error()) }
}
