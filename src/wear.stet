// What a cable goes through between its first day and the end of its life.

// The default is no wear, so that a cable ends its life as it began.
pub data Wear { aging_db_per_km: F64 = 0.0 }

pub fn Wear.is_expected(self) -> Bool { @aging_db_per_km > 0.0 }

// Returns the fiber's loss at end of life. Two layouts can tie so closely that a float's last bit
// decides between them, so the sum is rounded to be the very number that a planner would have typed
// as the loss. That rounding mustn't make the fiber better than new.
pub fn Wear.aged_loss(self, new_db_per_meter: F64) -> F64 {
  if @aging_db_per_km == 0.0 { return new_db_per_meter }
  db_per_km = ((new_db_per_meter * 1000.0 + @aging_db_per_km) * 1e14).round() / 1e14
  max(db_per_km / 1000.0, new_db_per_meter)
}
