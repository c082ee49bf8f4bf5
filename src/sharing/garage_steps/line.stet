// Finds a charger in the line, and drops those that are finished with.
part of garage

fn Garage.place_of(self, charger: Str) -> Size? { @line.find_where(bay => bay.charger == charger) }

fn Garage.activity(self, bay: Bay) -> Activity {
  car = bay.car else return :empty
  if bay.limit() > 0 { return :charging }
  if car.minimum > @ledger.supply.room_for(car.wiring) { :too_large } else { :waiting }
}

// Dropping a charger forgets how slow it is, so that's put off while a car is waiting. Otherwise a
// slow charger would be taken for dead with each new car, and the wait might never end.
fn Garage.drop_finished(edit self) {
  claim identical(@line, (old @line).filter(bay => stays_in_line(old self, bay)))
  claim identical(self, Garage { ..old self, line: @line })

  @line.retain(bay => @is_car_waiting or not bay.is_finished())
}
