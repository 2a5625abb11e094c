// A small linear program, solved by the revised simplex method. It finds the cheapest way to meet
// some demands, from any amounts of the ingredients that it's been given.

// `if_short` and `if_over` are the costs of each unit by which it's missed.
pub data Demand { amount: Int, if_short: F64, if_over: F64 }

// What one unit gives toward each demand, and what it costs.
type Ingredient { gives: List<F64>, cost: F64 }

// A row is for one ingredient that's in use. `inverse` is its row of the inverse of their matrix.
type Row { amount: F64, cost: F64, inverse: List<F64> }

pub type Mixture { ingredients: List<Ingredient>, rows: List<Row> }

// Anything smaller is taken for an error of rounding.
const tiny = 0.0000001

// Ties can send the simplex method round in a circle.
const most_pivots = 200

// At first, the only ingredients are those that stand for missing a demand.
pub fn Mixture.new(demands: [Demand]) -> Mixture {
  var mixture = Mixture { ingredients: [], rows: [] }
  for at, demand in demands {
    unit = List.filled_by(demands.size, each => F64(Int(each == at)))
    mixture.ingredients.push(Ingredient { gives: unit, cost: demand.if_short })
    mixture.ingredients.push(Ingredient { gives: unit.map(each => -each), cost: demand.if_over })
    mixture.rows.push(Row { amount: F64(demand.amount), cost: demand.if_short, inverse: unit })
  }

  mixture
}

pub fn Mixture.exceeds(self, total: F64) -> Bool {
  dot(@rows.map(row => row.amount), @rows.map(row => row.cost)) > total + tiny
}

// What one more unit of each demand would cost. Only an ingredient that costs less than it's worth
// at these prices can make the mixture cheaper.
pub fn Mixture.prices(self) -> List<F64> {
  var prices = List.filled(@rows.size, 0.0)
  for row in @rows {
    for at, edit price in prices { price += row.cost * row.inverse[at] }
  }

  prices
}

// Returns false if the ingredient is of no use.
pub fn Mixture.add(edit self, gives: [Int], cost: F64) -> Bool {
  @ingredients.push(Ingredient { gives: gives.map(each => F64(each)), cost })
  var pivots = 0
  while pivots < most_pivots and @pivot() { pivots += 1 }

  pivots > 0
}

// Brings in the ingredient that saves the most, in place of the first that this uses up. Returns
// false if none saves anything.
fn Mixture.pivot(edit self) -> Bool {
  prices = @prices()
  best = @ingredients.min_by(each => each.cost - dot(prices, each.gives)) else return false
  if best.cost - dot(prices, best.gives) > -tiny { return false }
  rates = @rows.map(row => dot(row.inverse, best.gives))
  falling = List.filled_by(rates.size, at => at).filter(at => rates[at] > tiny)
  out = falling.min_by(at => @rows[at].amount / rates[at]) else return false
  amount = @rows[out].amount / rates[out]
  inverse = @rows[out].inverse.map(each => each / rates[out])
  for at, edit row in @rows {
    row.amount -= rates[at] * amount
    for column, edit each in row.inverse { each -= rates[at] * inverse[column] }
  }

  @rows[out] = Row { amount, cost: best.cost, inverse }
  true
}

fn dot(a: [F64], b: [F64]) -> F64 {
  var total = 0.0
  for at, each in a { total += each * b[at] }

  total
}
