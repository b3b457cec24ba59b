P6
32 32
255
ÍëúÍëúÍëúÍëúÍëúÍëúÍëúÍëúÍëúÍëúÍëúÍëúÍëúÍëúÍëúÍëúÍëúÍëúÍëúÍëúÍëúÍëúÍëúÍëúÍëúÍëúÍëúÍëúÍëúÍëúÍëúÍëúÍëúÍëúÍëú(-(-ÍëúÍëúÍëúÍëúÍëúÍëúÍëúÍëúÍëúÍëúÍëúÍëúÍëúÍëúÍëúÍëúÍëúÍëúÍëúÍëúÍëúÍëú(-(-ÍëúÍëúÍëúÍëúÍëúÍëú(-(-(-ÍëúÍëúÍëúÍëúÍëúÍëúÍëúÍëúÍëúÍëúÍëúÍëúÍëúÍëúÍëúÍëúÍëúÍëúÍëúÍëú(-(-(-ÍëúÍëúÍëúÍëúÍëúÍëú(-õ 2(-(-ÍëúÍëúÍëúÍëúÍëúÍëúÍëúÍëúÍëúÍëúÍëúÍëúÍëúÍëúÍëúÍëúÍëúÍëú(-(-õ 2(-ÍëúÍëúÍëúÍëúÍëúÍëú(-õ 2õ 2(-(-ÍëúÍëúÍëúÍëúÍëúÍëúÍëúÍëúÍëúÍëúÍëúÍëúÍëúÍëúÍëúÍëú(-(-õ 2õ 2(-ÍëúÍëúÍëúÍëúÍëúÍëú(-õ 2Ü2Zõ 2(-(-ÍëúÍëúÍëúÍëúÍëúÍëúÍëúÍëúÍëúÍëúÍëúÍëúÍëúÍëú(-(-õ 2Ü2Zõ 2(-ÍëúÍëúÍëúÍëúÍëúÍëú(-õ 2Ü2ZÜ2Zõ 2(-(-ÍëúÍëúÍëúÍëúÍëúÍëúÍëúÍëúÍëúÍëúÍëúÍëú(-(-õ 2Ü2ZÜ2Zõ 2(-ÍëúÍëúÍëúÍëúÍëúÍëú(-õ 2Ü2ZÜ2Zõ 2õ 2(-(-(-(-(-(-(-(-(-(-(-(-(-(-õ 2õ 2Ü2ZÜ2Zõ 2(-ÍëúÍëúÍëúÍëúÍëúÍëú(-õ 2Ü2Zõ 2õ 2õ 2õ 2õ 2õ 2(-õ 2õ 2(-(-õ 2õ 2(-õ 2õ 2õ 2õ 2õ 2õ 2Ü2Zõ 2(-ÍëúÍëúÍëúÍëúÍëúÍëú(-õ 2õ 2õ 2õ 2õ 2õ 2õ 2õ 2(-õ 2õ 2(-(-õ 2õ 2(-õ 2õ 2õ 2õ 2õ 2õ 2õ 2õ 2(-ÍëúÍëúÍëúÍëúÍëú(-(-õ 2õ 2õ 2õ 2õ 2õ 2õ 2õ 2õ 2õ 2õ 2(-(-õ 2õ 2õ 2õ 2õ 2õ 2õ 2õ 2õ 2õ 2õ 2(-(-ÍëúÍëúÍëúÍëú(-õ 2õ 2õ 2õ 2õ 2õ 2õ 2õ 2õ 2õ 2õ 2õ 2õ 2õ 2õ 2õ 2õ 2õ 2õ 2õ 2õ 2õ 2õ 2õ 2õ 2õ 2(-ÍëúÍëúÍëúÍëú(-õ 2õ 2õ 2õ 2(-(-(-(-õ 2õ 2õ 2õ 2õ 2õ 2õ 2õ 2õ 2õ 2(-(-(-(-õ 2õ 2õ 2õ 2(-ÍëúÍëúÍëú(-(-õ 2õ 2õ 2(-ÍëúÍëú(-(-(-õ 2õ 2õ 2õ 2õ 2õ 2õ 2õ 2(-(-(-ÍëúÍëú(-õ 2õ 2õ 2(-(-ÍëúÍëú(-õ 2õ 2õ 2õ 2(-ÍëúÍëú(-(-(-õ 2õ 2õ 2õ 2õ 2õ 2õ 2õ 2(-(-(-ÍëúÍëú(-õ 2õ 2õ 2õ 2(-ÍëúÍëú(-õ 2õ 2õ 2õ 2(-ÍëúÍëú(-(-(-õ 2õ 2õ 2õ 2õ 2õ 2õ 2õ 2(-(-(-ÍëúÍëú(-õ 2õ 2õ 2õ 2(-ÍëúÍëú(-õ 2õ 2õ 2õ 2õ 2(-(-(-(-õ 2õ 2õ 2õ 2õ 2õ 2õ 2õ 2õ 2õ 2(-(-(-(-õ 2õ 2õ 2õ 2õ 2(-ÍëúÍëú(-õ 2õ 2õ 2õ 2õ 2õ 2õ 2õ 2õ 2õ 2õ 2õ 2õ 2õ 2õ 2õ 2õ 2õ 2õ 2õ 2õ 2õ 2õ 2õ 2õ 2õ 2õ 2õ 2(-ÍëúÍëú(-õ 2õ 2õ 2õ 2õ 2õ 2õ 2õ 2õ 2õ 2õ 2Ü2ZÜ2ZÜ2ZÜ2ZÜ2ZÜ2Zõ 2õ 2õ 2õ 2õ 2õ 2õ 2õ 2õ 2õ 2õ 2(-Íëú(-(-(-(-(-(-õ 2õ 2õ 2õ 2õ 2õ 2õ 2õ 2Ü2ZÜ2ZÜ2ZÜ2Zõ 2õ 2õ 2õ 2õ 2õ 2õ 2õ 2(-(-(-(-(-(-Íëú(-õ 2õ 2õ 2õ 2(-(-(-õ 2õ 2õ 2õ 2õ 2õ 2Ü2ZÜ2Zõ 2õ 2õ 2õ 2õ 2õ 2(-(-(-õ 2õ 2õ 2õ 2(-ÍëúÍëú(-õ 2õ 2õ 2õ 2õ 2õ 2õ 2õ 2õ 2õ 2õ 2õ 2õ 2(-(-õ 2õ 2õ 2õ 2õ 2õ 2õ 2õ 2õ 2õ 2õ 2õ 2õ 2(-Íëú(-(-(-(-(-(-(-(-(-õ 2õ 2(-õ 2õ 2õ 2(-(-õ 2õ 2õ 2(-õ 2õ 2(-(-(-(-(-(-(-(-(-ÍëúÍëú(-õ 2õ 2õ 2õ 2õ 2õ 2õ 2õ 2õ 2(-(-(-õ 2õ 2(-(-(-õ 2õ 2õ 2õ 2õ 2õ 2õ 2õ 2õ 2(-ÍëúÍëúÍëúÍëú(-(-õ 2õ 2õ 2õ 2õ 2õ 2õ 2õ 2õ 2õ 2õ 2Ü2ZÜ2Zõ 2õ 2õ 2õ 2õ 2õ 2õ 2õ 2õ 2õ 2õ 2(-(-ÍëúÍëúÍëúÍëúÍëú(-(-õ 2õ 2õ 2õ 2õ 2õ 2õ 2õ 2õ 2õ 2Ü2ZÜ2Zõ 2õ 2õ 2õ 2õ 2õ 2õ 2õ 2õ 2õ 2(-(-ÍëúÍëúÍëúÍëúÍëúÍëúÍëú(-(-(-õ 2õ 2õ 2õ 2õ 2õ 2õ 2õ 2õ 2õ 2õ 2õ 2õ 2õ 2õ 2õ 2õ 2õ 2(-(-(-ÍëúÍëúÍëúÍëúÍëúÍëúÍëúÍëúÍëúÍëú(-(-(-õ 2õ 2õ 2õ 2õ 2õ 2õ 2õ 2õ 2õ 2õ 2õ 2õ 2õ 2(-(-(-ÍëúÍëúÍëúÍëúÍëúÍëúÍëúÍëúÍëúÍëúÍëúÍëúÍëúÍëú(-(-(-(-(-(-(-(-(-(-(-(-(-(-(-(-ÍëúÍëúÍëúÍëúÍëúÍëúÍëúÍëúÍëúÍëúÍëúÍëúÍëúÍëúÍëúÍëúÜ2ZÜ2ZÜ2ZÜ2ZÜ2ZÜ2ZÜ2ZÜ2ZÜ2ZÜ2ZÜ2ZÜ2ZÜ2ZÜ2ZÜ2ZÜ2ZÍëúÍëúÍëúÍëúÍëúÍëúÍëúÍëúÍëúÍëúÍëúÍëúÍëúÍëúÍëúÍëúÍëúÜ2ZÜ2ZÜ2ZÜ2ZÜ2Zõ 2õ 2õ 2õ 2Ü2ZÜ2ZÜ2ZÜ2ZÜ2ZÍëúÍëúÍëúÍëúÍëúÍëúÍëúÍëúÍëúÍëúÍëúÍëúÍëúÍëúÍëúÍëúÍëúÍëúÍëúÍëúÍëúÍëúÍëúõ 2õ 2õ 2õ 2ÍëúÍëúÍëúÍëúÍëúÍëúÍëúÍëúÍëúÍëúÍëúÍëúÍëúÍëú