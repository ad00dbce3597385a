import ../rules/outbox { Outbox }
import ../rules/update { Stage }

const online = Link(:online, [])

fn network_carrying(channel: Channel, link: Link, stage: Stage = :accepted) -> Network {
  var outbox = Outbox(60), network = Network(1, 1, 0.0)
  outbox.add(Update { order: 1, phone: 0, stage, created_at: 600 })
  network.carry(outbox.send(0, channel, 600) else panic("it should have been sent"), link)
  network
}

test "a message takes a minute to land, and its receipt another to return" {
  var network = network_carrying(each(Channel.push, Channel.text), online)
  expect network.advance([online], 601).is_empty()
  expect network.advance([online], 602).map(receipt => receipt.shown.shown_at) == [601]
}

test "a text needs no data" {
  link = each(Link(:data_off, []), Link(:out_of_data, []), Link(:online, [:data_down]))
  var by_text = network_carrying(:text, link), by_push = network_carrying(:push, link)
  _ = by_text.advance([link], 601)
  _ = by_push.advance([link], 601)
  expect by_text.handsets[0].screen.size == 1 and by_push.handsets[0].screen.is_empty()
}

test "a text to a dead phone, or in a blackout, is lost for good" {
  link = each(Link(:dead, []), Link(:online, [:blackout]))
  var network = network_carrying(:text, link)
  _ = network.advance([link], 601)
  _ = network.advance([online], 602)
  expect network.handsets[0].screen.is_empty()
}

test "a text lands in a minute or not at all" {
  var network = network_carrying(:text, online)
  _ = network.advance([online], 602)
  expect network.handsets[0].screen.is_empty() and network.drops.is_empty()
}

test "a push that was stuck until it expired is dropped, with no receipt" {
  var network = network_carrying(:push, online, stage: :arriving)
  _ = network.advance([Link(:data_off, [])], 601)
  _ = network.advance([online], 700)
  expect network.advance([online], 701).is_empty()
  expect network.drops.map(drop => drop.at) == [700]
}

test "a receipt waits for the phone to come back" {
  var network = network_carrying(:push, online)
  _ = network.advance([online], 601)
  expect network.advance([Link(:dead, [])], 602).is_empty()
  expect network.advance([online], 900).size == 1
}

test "a push's receipt needs data, and a text's only a signal" {
  channel = each(Channel.push, Channel.text)
  var network = network_carrying(channel, online)
  _ = network.advance([online], 601)
  expect network.advance([Link(:data_off, [])], 602).size == if channel == :text { 1 } else { 0 }
}

test "congestion holds a push up for between a quarter of an hour and two hours" {
  congested = Link(:online, [:congestion])
  var network = network_carrying(:push, congested)
  _ = network.advance([congested], 615)
  expect network.handsets[0].screen.is_empty()
  _ = network.advance([congested], 721)
  expect network.handsets[0].screen.size == 1
}
