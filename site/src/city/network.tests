import ../rules/clock { last_minute }
import ../rules/outbox { Outbox }
import ../rules/update { Stage }
import ./city { City }

const online = Link(:online, [])

fn network_carrying(channel: Channel, link: Link, stage: Stage = :accepted) -> Network {
  var outbox = Outbox(60), network = Network(1, 1, 0.0)
  outbox.add(Update { order: 1, phone: 0, stage, created_at: 600 })
  network.carry(outbox.send(0, channel, 600) else panic("it should have been sent"), link)
  network
}

test "a message takes a minute to land, and its receipt another to return" {
  var network = network_carrying(each(Channel.push, Channel.text), online)
  expect network.advance([online], 601).is_empty()
  expect network.advance([online], 602).map(receipt => receipt.shown.shown_at) == [601]
}

fn send_at(now: Minute, channel: Channel) -> Send {
  var outbox = Outbox(60)
  outbox.add(Update { order: now, phone: 0, stage: :accepted, created_at: now })
  outbox.send(0, channel, now) else panic("it should have been sent")
}

test "a message and its receipt get through in every minute of the week" {
  channel = each(Channel.push, Channel.text)
  for now in 0..last_minute {
    var network = Network(1, 1, 0.0)
    network.carry(send_at(now, channel), online)
    _ = network.advance([online], now + 1)
    expect network.handsets[0].screen.size == 1
    if now + 2 <= last_minute { expect network.advance([online], now + 2).size == 1 }
  }
}

test "the city's network loses about 4% of messages, and of receipts" {
  channel = each(Channel.push, Channel.text)
  loss_rate = City(1).loss_rate
  var shown = 0, heard = 0
  for now in 0..10_000 {
    var network = Network(1, now, loss_rate)
    network.carry(send_at(now, channel), online)
    _ = network.advance([online], now + 1)
    shown += network.handsets[0].screen.size
    heard += network.advance([online], now + 2).size
  }

  expect 340 <= 10_000 - shown <= 460 and 324 <= shown - heard <= 444
}

test "a text needs no data" {
  link = each(Link(:data_off, []), Link(:out_of_data, []), Link(:online, [:data_down]))
  var by_text = network_carrying(:text, link), by_push = network_carrying(:push, link)
  _ = by_text.advance([link], 601)
  _ = by_push.advance([link], 601)
  expect by_text.handsets[0].screen.size == 1 and by_push.handsets[0].screen.is_empty()
}

test "a text to a dead phone, or in a blackout, is lost for good" {
  link = each(Link(:dead, []), Link(:online, [:blackout]))
  var network = network_carrying(:text, link)
  _ = network.advance([link], 601)
  _ = network.advance([online], 602)
  expect network.handsets[0].screen.is_empty()
}

test "a text lands in a minute or not at all" {
  var network = network_carrying(:text, online)
  _ = network.advance([online], 602)
  expect network.handsets[0].screen.is_empty() and network.drops.is_empty()
}

test "a push that was stuck until it expired is dropped, with no receipt" {
  var network = network_carrying(:push, online, stage: :arriving)
  _ = network.advance([Link(:data_off, [])], 601)
  _ = network.advance([online], 700)
  expect network.advance([online], 701).is_empty()
  expect network.drops.map(drop => drop.at) == [700]
}

test "a receipt waits for the phone to come back" {
  var network = network_carrying(:push, online)
  _ = network.advance([online], 601)
  expect network.advance([Link(:dead, [])], 602).is_empty()
  expect network.advance([online], 900).size == 1
}

test "a push's receipt needs data, and a text's only a signal" {
  channel = each(Channel.push, Channel.text)
  var network = network_carrying(channel, online)
  _ = network.advance([online], 601)
  expect network.advance([Link(:data_off, [])], 602).size == if channel == :text { 1 } else { 0 }
}

test "congestion holds a push up for between a quarter of an hour and two hours" {
  congested = Link(:online, [:congestion])
  var network = network_carrying(:push, congested)
  _ = network.advance([congested], 615)
  expect network.handsets[0].screen.is_empty()
  _ = network.advance([congested], 721)
  expect network.handsets[0].screen.size == 1
}
