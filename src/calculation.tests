const unemployment = Terms { rates: [0.006; 4], ceiling: 7000 }

fn taxable(terms: Terms, quarters: [Wages; 4]) -> List<Wages> {
  calculate(terms, Pay { quarters }).map(figures => figures.taxable)
}

test "wages are taxed until the ceiling is reached" {
  expect taxable(unemployment, [3000, 3000, 3000, 3000]) == [3000, 3000, 1000, 0]
  expect taxable(unemployment, [7000, 0.01, 0, 0]) == [7000, 0, 0, 0]
  expect taxable(unemployment, [6999.99, 0, 0, 5]) == [6999.99, 0, 0, 0.01]
}

test "a bonus brings the ceiling forward" {
  expect taxable(unemployment, [5500, 3000, 3000, 3000]) == [5500, 1500, 0, 0]
}

test "no ceiling taxes everything, and a ceiling of zero taxes nothing" {
  expect taxable(Terms { rates: [0.0145; 4], ceiling: none }, [9000, 0, 1, 2]) == [9000, 0, 1, 2]
  expect taxable(Terms { rates: [0.0145; 4], ceiling: 0 }, [9000, 0, 1, 2]) == [0, 0, 0, 0]
}

test "half a cent rounds up" {
  year = calculate(unemployment, Pay { quarters: [2.49, 2.50, 0.83, 0.84] })
  expect year.map(figures => figures.tax) == [0.01, 0.02, 0, 0.01]
}

test "the highest wages can be taxed in full" {
  year = calculate(Terms { rates: [1; 4], ceiling: none }, Pay { quarters: [0, 0, 0, max_wages] })
  expect year[3].tax == max_wages
}

fn year_at(rates: [Rate?; 4]) -> [Figures; 4] {
  calculate(Terms { rates, ceiling: 7000 }, Pay { quarters: [3000; 4] })
}

test "each quarter is taxed at its own rate, under one ceiling" {
  expect year_at([0.034, 0.04, 0.05, 0.05]).map(figures => figures.tax) == [102, 120, 50, 0]
}

test "an exempt quarter has no wages, and doesn't use up the ceiling" {
  year = year_at([0.034, none, 0.034, 0.034])
  expect year[1] == Figures {}
  expect year.map(figures => figures.taxable) == [3000, 0, 3000, 1000]
}

test "a rate of 0 reports wages, and uses up the ceiling" {
  year = year_at([0, 0, 0.034, 0.034])
  expect year[1] == Figures { wages: 3000, taxable: 3000, tax: 0 }
  expect year[2] == Figures { wages: 3000, taxable: 1000, tax: 34 }
}
