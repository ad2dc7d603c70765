// Sweeps under spikes that turn with the sky, which are drawn again at each angle.
import server/scenarios { CommandResult }
import ../main { quasar_field, with_tool }

const settings = """
  width 60
  height 24
  capacity 100000
  supports 0 70
  supports_turn_with sky
  spike_light 0.05
  spike_length 30
  spike_width 2
  spike_falloff 6
  """

const options = "--center 10,0 --angles 0 --aperture 2 --sweep 0:360:33"

test "twenty stars are swept, though only some of the stamps are drawn" with scenarios {
  stars = """
    quasar, 10.003, 0, 17
    glare, 10.008, 0.0004, 10
    s1, 10.00868, 0.00261, 19.8
    s2, 10.00866, -0.00336, 19.2
    s3, 10.00867, 0.00521, 18.9
    s4, 9.99837, -0.00124, 21.0
    s5, 9.99745, -0.00253, 20.8
    s6, 10.00229, -0.00408, 17.6
    s7, 10.00872, -0.00230, 18.1
    s8, 10.00479, 0.00428, 18.5
    s9, 9.99714, 0.00102, 16.2
    s10, 9.99732, -0.00434, 19.5
    s11, 9.99997, 0.00266, 16.8
    s12, 9.99765, -0.00667, 19.5
    s13, 10.00803, -0.00392, 17.2
    s14, 9.99618, 0.00203, 17.5
    s15, 9.99792, 0.00206, 19.0
    s16, 10.00226, -0.00486, 19.2
    s17, 10.00378, -0.00094, 16.8
    s18, 10.00900, 0.00508, 19.4
    """
  report = """
    angle  unwanted  signal  on_sensor    lost   peak
        0       270    1093     841667  172884  87959

    The stars give 1014551 electrons in all.
    Recommended angle: 0 (270 unwanted electrons, 1093 from the target)

    from   to    state  worst  blame
       0    0    clear    270      -
      33   66  blocked    281  glare
      99   99      off      -      -
     132  231  blocked    285  glare
     264  264      off      -      -
     297  330  blocked    282  glare

    Safest angle: 0 (give or take 0)

    """
  with_tool(() => {
    expect quasar_field(stars, settings).run("{options} --limit 275")
      == CommandResult { stdout: report }
  })
}

test "seventy stars are swept, with all of the stamps drawn" with scenarios {
  stars = """
    quasar, 10.003, 0, 17
    glare, 10.008, 0.0004, 10
    s1, 10.00874, -0.00288, 18.3
    s2, 9.99791, 0.00693, 16.8
    s3, 10.00544, 0.00137, 19.6
    s4, 10.00175, -0.00168, 18.0
    s5, 9.99702, -0.00252, 17.4
    s6, 10.00693, -0.00076, 16.5
    s7, 9.99644, -0.00216, 20.9
    s8, 9.99636, -0.00069, 19.8
    s9, 9.99769, 0.00425, 20.4
    s10, 10.00757, -0.00513, 20.7
    s11, 9.99921, 0.00420, 20.0
    s12, 10.00332, 0.00353, 19.9
    s13, 10.00722, -0.00267, 20.8
    s14, 10.00471, -0.00201, 16.6
    s15, 10.00776, 0.00679, 20.4
    s16, 10.00522, 0.00320, 18.0
    s17, 9.99811, 0.00598, 19.9
    s18, 10.00365, 0.00522, 16.8
    s19, 9.99741, -0.00319, 20.5
    s20, 10.00100, -0.00572, 16.9
    s21, 9.99763, 0.00556, 20.9
    s22, 9.99681, 0.00234, 17.1
    s23, 10.00795, -0.00337, 19.7
    s24, 9.99675, 0.00102, 18.1
    s25, 9.99778, 0.00590, 18.3
    s26, 10.00636, -0.00436, 17.6
    s27, 10.00833, 0.00027, 20.8
    s28, 10.00557, 0.00676, 17.7
    s29, 10.00327, 0.00569, 16.2
    s30, 10.00358, -0.00676, 17.2
    s31, 10.00191, -0.00351, 16.4
    s32, 9.99710, 0.00236, 20.3
    s33, 10.00443, -0.00227, 19.6
    s34, 9.99642, 0.00381, 18.8
    s35, 10.00308, 0.00133, 16.6
    s36, 10.00260, 0.00052, 18.2
    s37, 10.00321, -0.00167, 19.0
    s38, 10.00100, 0.00619, 17.3
    s39, 10.00690, 0.00064, 20.4
    s40, 10.00683, -0.00046, 21.0
    s41, 10.00753, -0.00476, 17.5
    s42, 9.99941, -0.00061, 18.6
    s43, 10.00304, 0.00553, 17.8
    s44, 10.00795, -0.00082, 19.4
    s45, 9.99792, 0.00347, 17.2
    s46, 10.00594, -0.00230, 20.0
    s47, 10.00680, -0.00584, 20.0
    s48, 10.00416, -0.00491, 19.6
    s49, 10.00253, 0.00682, 19.1
    s50, 9.99861, 0.00156, 16.4
    s51, 9.99878, -0.00556, 16.3
    s52, 10.00287, 0.00675, 18.3
    s53, 9.99982, -0.00666, 18.2
    s54, 10.00100, -0.00553, 20.0
    s55, 10.00594, -0.00654, 18.9
    s56, 10.00272, 0.00514, 16.8
    s57, 9.99822, 0.00465, 17.2
    s58, 10.00190, -0.00514, 17.1
    s59, 10.00782, -0.00519, 19.9
    s60, 9.99883, 0.00294, 19.2
    s61, 10.00728, 0.00400, 18.9
    s62, 10.00936, -0.00172, 17.6
    s63, 10.00504, -0.00435, 17.6
    s64, 9.99650, 0.00130, 18.6
    s65, 10.00176, -0.00212, 18.1
    s66, 10.00017, -0.00154, 18.6
    s67, 10.00894, -0.00638, 19.4
    s68, 10.00224, 0.00659, 19.5
    """
  report = """
    angle  unwanted  signal  on_sensor    lost   peak
      330       409    1079     212767  839747  46138
        0       403    1093     852189  200325  87961

    The stars give 1052514 electrons in all.
    Recommended angle: 0 (403 unwanted electrons, 1093 from the target)

    from   to    state  worst  blame
      33   33  blocked    430  glare
      66   66    clear    414      -
      99   99      off      -      -
     132  198  blocked    432  glare
     231  231    clear    410      -
     264  264      off      -      -
     297    0    clear    409      -

    Safest angle: 330 (give or take 30)

    """
  with_tool(() => {
    expect quasar_field(stars, settings).run("{options} --limit 415")
      == CommandResult { stdout: report }
  })
}
