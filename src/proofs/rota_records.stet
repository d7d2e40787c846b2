// What `can_do_without` means for the lessons, loans and carts as they were logged.
part of rota_records

// A floor that loses a working cart keeps enough laptops in all, and a cart for each lesson and
// loan.
pub proof fn keeps_enough_by_the_rows(
  rota: RotaRecords,
  floor_id: Int,
  date: Date,
  gone: [Int],
  window: Span,
) {
  require rota.floor_on(floor_id, date).can_do_without(gone, window)
  require any id in gone { rota.floor_on(floor_id, date).working_in(id) >= 1 }
  claim every minute in window.starts..window.ends {
    wanted_in(rota.building.lessons, date, floor_id, minute)
        + lent_in(rota.building.loans, date, floor_id, minute)
      <= rows_kept(rota.carts, date, floor_id, gone).sum(row => row.working)
  }

  claim every minute in window.starts..window.ends {
    classes_in(rota.building, date, floor_id, minute)
      <= rows_kept(rota.carts, date, floor_id, gone).count(row => row.working >= 1)
  }

  floor = rota.floor_on(floor_id, date)
  kept = rows_kept(rota.carts, date, floor_id, gone)
  prove floor.laptops_kept(gone) == kept.sum(row => row.working)
  prove floor.carts_kept(1, gone) == kept.count(row => row.working >= 1)

  each_class_keeps_a_cart(floor, gone, window)
  prove every minute: Int {
    floor.classes_at(1, minute) == classes_in(rota.building, date, floor_id, minute)
  }

  prove every minute: Int {
    floor.needed_at(minute)
      == wanted_in(rota.building.lessons, date, floor_id, minute)
        + lent_in(rota.building.loans, date, floor_id, minute)
  }
}

pub spec fn rows_kept(carts: [ParkedRow], date: Date, floor_id: Int, gone: [Int]) -> [ParkedRow] {
  carts.filter(row => row.date == date and row.floor_id == floor_id and not gone.has(row.cart_id))
}

// How many lessons and loans one floor had going on in one minute of one date.
pub spec fn classes_in(records: BuildingRecords, date: Date, floor_id: Int, minute: Int) -> Int {
  records.lessons.count(
    row => row.date == date
      and row.floor_id == floor_id
      and row.starts.minute <= minute < row.ends.minute
  )
    + records.loans.count(
      row => row.date == date
        and row.floor_id == floor_id
        and row.starts.minute <= minute < row.ends.minute
    )
}
