// The server that knows when the station's scales were faulty.
import error
import json { Json }
import web
import ./periods { Period }
import ./service

// `to` is null if the scales haven't been mended yet, and the outer none is for a missing field.
data Fault is Json { from: Moment, to: Moment?? }

// Returns the faulty periods that touch the window.
pub fn faults(api: web.Client, window: Period) -> List<Period> {
  claim if succeeds {
    service.each_item(window: window) returned _ and web.Client.get_json never failed
  }

  var found = List<Period>()
  service.each_item<Fault>(api, "faults", window, fault => {
    to = fault.to else fail error.other("the fault from {fault.from} has no `to`, not even a null")
    last = to else max(fault.from, window.last)
    if last < fault.from {
      fail error.other("the fault from {fault.from} ends before it begins")
    }

    found.push(Period { first: fault.from, last })
  })

  found
}
