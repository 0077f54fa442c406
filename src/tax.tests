const unemployment = Terms { rate: 0.006, ceiling: 7000 }

fn taxable(terms: Terms, quarters: [Wages; 4]) -> List<Wages> {
  calculate(terms, Pay { quarters }).map(figures => figures.taxable)
}

test "wages are taxed until the ceiling is reached" {
  expect taxable(unemployment, [3000, 3000, 3000, 3000]) == [3000, 3000, 1000, 0]
  expect taxable(unemployment, [7000, 0.01, 0, 0]) == [7000, 0, 0, 0]
  expect taxable(unemployment, [6999.99, 0, 0, 5]) == [6999.99, 0, 0, 0.01]
}

test "a bonus brings the ceiling forward" {
  expect taxable(unemployment, [5500, 3000, 3000, 3000]) == [5500, 1500, 0, 0]
}

test "no ceiling taxes everything, and a ceiling of zero taxes nothing" {
  expect taxable(Terms { rate: 0.0145, ceiling: none }, [9000, 0, 1, 2]) == [9000, 0, 1, 2]
  expect taxable(Terms { rate: 0.0145, ceiling: 0 }, [9000, 0, 1, 2]) == [0, 0, 0, 0]
}

test "half a cent rounds up" {
  year = calculate(unemployment, Pay { quarters: [2.49, 2.50, 0.83, 0.84] })
  expect year.map(figures => figures.tax) == [0.01, 0.02, 0, 0.01]
}

test "the highest wages can be taxed in full" {
  year = calculate(Terms { rate: 1, ceiling: none }, Pay { quarters: [0, 0, 0, max_wages] })
  expect year[3].tax == max_wages
}
