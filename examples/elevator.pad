// What an elevator controller sends to a mechanic's handset.

struct Trip {
  u8 from_floor;
  u8 to_floor;
  u32 milliseconds;
};

union Detail {
  u8 fault_code;
  Trip trip;
};

struct Status {
  u8 floor;
  u32 load_grams;
  Detail detail;
};

routine report(u8 floor, Trip last_trip) {
  Status status;
  status.floor = floor;
  status.load_grams = weigh_car();
  if (has_fault()) {
    status.detail.fault_code = read_fault();
  } else {
    status.detail.trip = last_trip;
  }
  send(status);
}
