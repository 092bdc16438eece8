// Writes the files from a count of each day's deposits, and has the sites that many tests use.
import server/scenarios { write_file }
import ./tool { date_of }

// `deposits` has a count for each day from Monday 2 March on. Those parcels stay from 10 to 18.
pub data Column { site: Text, size: Text, doors: Int, deposits: Text, parcel_size: Text = "" }

pub fn write_columns(columns: [Column]) {
  var doors = "site,compartment,size\n", log = "time,site,compartment,event,parcel_size\n"
  for column in columns {
    for number in 0..column.doors {
      door = "{column.site},{column.size}{number + 1}"
      doors.add("{door},{column.size}\n")
      for day, count in column.deposits.words().list() {
        if number >= (count.to_int() else panic("that's a count")) { continue }
        date = date_of(day)
        log.add("{date} 10:00,{door},deposit,{column.parcel_size}\n{date} 18:00,{door},pickup,\n")
      }
    }
  }

  write_file("doors", doors)
  write_file("log", log)
}

pub const library = Column {
  site: "Library",
  size: "M",
  doors: 3,
  deposits: "3 1 1 2 1 1 0 1 2 1 1 1 3",
}

pub const quiet_library = Column { ..library, deposits: "3 2 1 2 1 2 0 2 2 1 2 2 1" }

pub const station = Column {
  site: "Station",
  size: "M",
  doors: 2,
  deposits: "2 2 2 2 2 2 0 2 2 2 2 2 2",
}

// It fills from Monday to Saturday, and has room only on the Sunday when it takes one parcel.
pub const sunday_station = Column { ..station, deposits: "2 2 2 2 2 2 1 2 2 2 2 2 2" }

// Both of its doors are full on seven days, of which 2 March is the first.
pub const often_full = Column { ..station, deposits: "2 2 1 2 2 1 0 2 1 2 2 1 1" }

pub const dead_doors = Column { ..station, size: "L", deposits: "" }

pub const two_small = Column { site: "Station", size: "S", doors: 2, deposits: "1 2 1 1" }

pub const small_library = Column { ..two_small, site: "Library" }
