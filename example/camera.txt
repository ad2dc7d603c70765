width 1024                 # pixels
height 640
capacity 100000            # electrons that a pixel holds
scale 0.2                  # arcseconds across a pixel
zero_point 24              # the magnitude that gives one electron a second

supports 45 135            # degrees counterclockwise from the top, or none
supports_turn_with camera  # or sky
spike_light 0.01           # the part of a star's light that's in its spikes
spike_length 400           # pixels on each side of the star
spike_width 2.5            # pixels across, at half brightness
spike_falloff 6            # pixels from the star to half brightness
