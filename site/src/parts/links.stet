// The addresses by which one screen leads to another.
import time { Date }

pub fn to_overlay(customer_id: Int, prefix: Str, day: Date) -> Href {
  "/overlay?customer={customer_id}&range={prefix}&day={day}"
}
