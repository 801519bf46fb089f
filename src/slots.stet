// A slot is one shift on one day. Slots are numbered from 0, by day and then in the order E, L, N.
import ./cycle { Duty }

pub const shifts: [Duty; 3] = [:early, :late, :night]
pub const slots_per_day = shifts.size

pub spec fn slot_for(day: Int, shift: Duty) -> Int { slots_per_day * day + Int(shift) }
pub spec fn day_at(slot: Int) -> Int { slot.floor_div(slots_per_day) }
pub spec fn shift_at(slot: Int) -> Duty { shifts[slot.floor_mod(slots_per_day)] }

pub fn day_of(slot: Size) -> Int {
  claim result == day_at(slot)

  slot / slots_per_day
}

pub fn shift_of(slot: Size) -> Duty {
  claim result == shift_at(slot)

  shifts[slot % slots_per_day]
}
