// Which of a year's taxes an employer owes, and at what rates. This module uses no database.
import json { Json }
import sql { Row }
import ./calculation { Figures, Pay, Rate, Terms, Wages }
import ./calendar { Quarter, all_quarters }

// Who owes a tax when no rates are set for them.
pub type AppliesTo = everyone | assigned
pub AppliesTo is Json { everyone as "all" }
pub AppliesTo is Row { everyone as "all" }

pub type Status = standard | exempt

// What a specialist sets for one quarter. In JSON it's a number, "standard" or "exempt".
pub type Choice = own(Rate) | status(Status)
pub Choice is Json { tag = :untagged }

pub type Choices = [Choice; 4]

// One of the year's taxes, as it stands for one employer. `chosen` is none if no rates are set.
pub data EmployerTax is Row {
  id: Int,
  code: Text,
  name: Text,
  rate: Rate,
  ceiling: Wages?,
  applies_to: AppliesTo,
  chosen: json.AsText<Choices>?,
  is_on_file: Bool,
}

pub fn EmployerTax.choices(self) -> Choices {
  if @chosen is some(chosen) { return chosen.value }
  match @applies_to {
    :everyone => [:status(:standard); 4]
    :assigned => [:status(:exempt); 4]
  }
}

fn EmployerTax.rate_in(self, quarter: Quarter) -> Rate? {
  match @choices()[quarter - 1] {
    :own(rate) => rate
    :status(:standard) => @rate
    :status(:exempt) => none
  }
}

pub fn EmployerTax.terms(self) -> Terms {
  claim result.ceiling == @ceiling
  claim every q in 0..4 {
    match @chosen {
      some(chosen) => match chosen.value[q] {
        :own(rate) => result.rates[q] == some(rate)
        :status(:standard) => result.rates[q] == some(@rate)
        :status(:exempt) => result.rates[q] is none
      }
      none => result.rates[q] == if @applies_to == :everyone { some(@rate) } else { none }
    }
  }

  Terms { rates: [@rate_in(1), @rate_in(2), @rate_in(3), @rate_in(4)], ceiling: @ceiling }
}

pub fn EmployerTax.is_owed(self, quarter: Quarter) -> Bool {
  claim result == (@terms().rates[quarter - 1] is not none)

  @rate_in(quarter) is not none
}

// Whether it's one of the employer's taxes. One that's on file stays, so that it can be amended to
// zero.
pub fn EmployerTax.is_reported(self) -> Bool {
  claim result == (@is_on_file or any q in 0..4 { @terms().rates[q] is not none })

  @is_on_file or all_quarters.any(quarter => @is_owed(quarter))
}

// Nobody is charged another state's tax, and leaving a tax out of an employer's year loses nothing
// that it owes.
pub proof fn charges_nothing(unowed: EmployerTax, pay: Pay) {
  require (unowed.applies_to == :assigned and unowed.chosen is none) or not unowed.is_reported()
  claim every q in 0..4 { calculation.calculate(unowed.terms(), pay)[q] == Figures {} }
}
