test drift {
  "0.4 135"    => Drift { speed: 40, toward: 135 }
  " 0,45  NW " => Drift { speed: 45, toward: 315 }
  "10 360°"    => Drift { speed: 1000, toward: 0 }
  "0 005"      => Drift { speed: 0, toward: 5 }
  "10.01 90"   => none
  "-0.1 90"    => none
  "0.004 90"   => none
  "0.4 361"    => none
  "0.4 -1"     => none
  "0.4"        => none
  "0.4 90 1"   => none
  "fast north" => none
  ""           => none
}
