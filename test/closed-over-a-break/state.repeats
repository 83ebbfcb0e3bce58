ЃЅУ~лы8gФВ¦ЛЧд‘<t•жД™*%"ѓлгСWе дјr