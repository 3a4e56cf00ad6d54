fn fates(network: Network) -> List<List<Seconds>> {
  var rng = random.new(1), all = List<List<Seconds>>()
  for _ in 0..1000 { all.push(network.carry(edit rng)) }
  all
}

expect fates(Network {}).all(delays => delays == [0])
expect fates(Network { loss: 100, repeat: 100 }).all(delays => delays.is_empty())
expect fates(Network { repeat: 100 }).all(delays => delays == [0, 0])
expect 250 < fates(Network { loss: 30 }).count(delays => delays.is_empty()) < 350
expect 250 < fates(Network { repeat: 30 }).count(delays => delays.size == 2) < 350
expect Set.of(fates(Network { delay: 3 }).map(delays => delays[0])).keys().sorted() == [0, 1, 2, 3]
