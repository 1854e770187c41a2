# files: tracker
