# Worn Headstone Reader

Suggests whose stone it is, from the few letters that can still be read and a burial register.
