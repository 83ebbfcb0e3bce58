1ófÂÚâ>HDR7ò<îÇ`¡ÆP"#
dP \N“ÓJ«šÝ