*L¦™X†ÖgF7ßšèhfRwD;œ›6¾P2ë.&üBåÊ