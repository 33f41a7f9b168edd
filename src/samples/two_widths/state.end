
82317156 8679 10 2 6136
