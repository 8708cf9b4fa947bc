// What a manufacturer supplies: the parts, how each assembly is made, what things cost, and what's
// in stock. Entries refer to each other by name.
import json { Json }

pub type Name = Text where not it.is_blank(), "can't be blank"

// A number of whole units.
pub type Count = Int where it >= 0

// A number of units that may have a fraction, such as 0.25 of a sheet.
pub type Quantity = Decimal(6) where it >= 0

pub type OrderQuantity = Int where it >= 1, "must be at least 1"

// An amount of money for each unit or each hour. It may have fractions of a cent.
pub type Rate = Decimal(6) where it >= 0

pub type Minutes = Decimal(6) where it >= 0

// The fraction of the units started at an operation that come out good.
pub type Yield = Decimal(6) where 0 < it <= 1, "must be above 0 and at most 1"

// Those types count in millionths, so each of these is what 1 comes to in its type's `units`. The
// code and the claims both use them, which is why each is proved against its type.
pub const whole_unit = 1_000_000
pub const rate_scale = 1_000_000
pub const whole_minute = 1_000_000
pub const full_yield = 1_000_000

claim Quantity.units(whole_unit) == 1
claim Rate.units(rate_scale) == 1
claim Minutes.units(whole_minute) == 1
claim Yield.units(full_yield) == 1

pub data Bill {
  work_centers: List<WorkCenter> = [],
  purchased: List<PurchasedPart> = [],
  assemblies: List<Assembly> = [],
  stock: List<Lot> = [],
}

pub Bill is Json

// Both rates are for an hour, of setup or of running.
pub data WorkCenter { name: Name, labor_rate: Rate, overhead_rate: Rate }

// With `keep_surplus`, what's bought beyond the order's needs is added to stock, and not charged.
pub data PurchasedPart { name: Name, prices: PriceBreaks, keep_surplus: Bool = false }

// The breaks may be in any order. The smallest is the supplier's minimum order.
pub type PriceBreaks = List<PriceBreak> where it.size > 0, "needs at least one price"

// When at least `from` units are bought, every one of them costs `price`.
pub data PriceBreak { from: Count, price: Rate }

// The operations are done in order.
pub data Assembly { name: Name, components: List<Component> = [], operations: List<Operation> = [] }

// `quantity` of `part` goes into each unit that's started at `operation`, or at the first operation
// if none is named.
pub data Component { part: Name, quantity: Quantity, operation: Name? = none }
  where quantity > 0, "needs a quantity above 0"

// Setup is paid once for the batch, and run time for each unit that's started.
pub data Operation {
  name: Name,
  work_center: Name,
  setup_minutes: Minutes = 0,
  run_minutes: Minutes = 0,
  yield: Yield = 1,
}

// `quantity` of `part` that's on the shelf, and what one unit of it cost. A part's lots are used in
// the order that they're listed.
pub data Lot { part: Name, quantity: Quantity, material: Rate, labor: Rate = 0, overhead: Rate = 0 }
  where quantity > 0, "needs a quantity above 0"

// Reads a bill from JSON. An unknown field is refused, since a misspelled "yield" would otherwise
// make the batch look cheaper than it is.
pub fn Bill.from_json(source: [u8]) -> Bill fails json.Error { json.decode_strict<Bill>(source) }
