import system { FakeLog, FakeStdout }

test "the dairy's morning" {
  var stdout = FakeStdout.new()
  code = with Console = edit stdout, Log = FakeLog.new() { main() }
  expect code == 0
  expect stdout.out.utf8_lossy() == """
    Delivered: 1000.000 kg, 86.82% water, 4.20% fat, 8.98% solids
    Cream: 98.640 kg, 52.81% water, 41.73% fat, 5.46% solids
    Skimmed: 901.360 kg, 90.54% water, 0.09% fat, 9.36% solids
    The cream's dry matter is 88.4% fat
    Refused: can't reach 10%: the share can be from 21/22534 (about 0.093%) up to 4.2%
    For 3.5% fat, add 9014874/112225 kg of cream, which is about 80.329
    A bottle: 1.030 kg, 87.45% water, 3.50% fat, 9.05% solids
    Nothing was lost: true
    A lab sample, with 0.6 kg of water: 0.700 kg, 98.21% water, 0.50% fat, 1.29% solids

    """
}
