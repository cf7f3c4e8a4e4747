expect "{letter(0)}{letter(7)}" == "AH"
