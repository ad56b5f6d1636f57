// Did a valve close before or after its alarm was raised? The valve's sensor and the server that
// raised the alarm have never exchanged a message, but each has talked to a gateway.

import drift { Limit, Message, Relation }

const valve_closed = 1_966_080  // On the sensor's clock, which ticks 32,768 times a second.
const alarm_raised = 7_060_004  // On the server's clock, which counts milliseconds.

fn main() {
  // The gateway counts microseconds. Each drift is from the data sheet of the device's crystal.
  var radio = Relation("sensor", "gateway", Limit.each_ppm(100, 20, 32_768, 1_000_000))
  radio.add(Message("sensor", 0, "gateway", 5_000_900))
  radio.add(Message("gateway", 5_001_100, "sensor", 66))

  var uplink = Relation("gateway", "server", Limit.each_ppm(20, 20, 1_000_000, 1_000))
  uplink.add(Message("gateway", 64_000_000, "server", 7_059_000))
  uplink.add(Message("server", 7_059_001, "gateway", 64_001_800))

  report("With one exchange on each link", radio.chain(uplink))

  radio.add(Message("sensor", 1_998_848, "gateway", 66_001_000))
  radio.add(Message("gateway", 66_001_200, "sensor", 1_998_914))
  report("After the sensor's next exchange", radio.chain(uplink))

  on_sensor = radio.chain(uplink).reversed().convert(alarm_raised)
  Console.print("On the sensor's clock, the alarm was raised in {on_sensor}.")

  Console.print("Then the sensor restarts, and its clock goes back to zero:")
  radio.add(Message("gateway", 90_000_000, "sensor", 12)) catch problem {
    Console.print("  {problem}")
  }
}

fn report(heading: Str, sensor_to_server: Relation) {
  verdict = match sensor_to_server.compare(valve_closed, alarm_raised) {
    :before => "before"
    :after => "after"
    :too_close => "too close to tell from"
  }

  Console.print("{heading}:")
  Console.print(
    "  the valve closed in {sensor_to_server.convert(valve_closed)} by the server's clock,"
  )
  Console.print("  which is {verdict} the alarm at {alarm_raised}.")
}
